// The forester's first screen: who is out, and what there is to decide.
import ../../src/admission
import ../../src/outings { ListedOuting }
import ../../src/plots
import ../../src/training { Training }
import ./decision_buttons { WatchForMoves, is_own }
import ./listed_days { due_days, own_days }
import ./outing_parts { OutingGroup }
import ./short_plots { ShortPlots }
import ./training_parts { LatestRefusal, ReviewButtons }
import ./waiting_list { WaitingList }

pub view Desk(all: List<ListedOuting>) {
  live waiting = Server.admission.waiting()
  live short = Server.plots.short()
  live certificates = Server.training.to_review()
  live unchecked = @certificates?.filter(it => it.standing is :waiting)
  live due = due_days(all)
  live overdue = @due.filter(it => it.stage is :overdue)
  live out_today = @due.filter(it => it.stage is :under_way)
  live to_approve = own_days(all.filter(it => it.steps.has(:approve)))

  // Each of these loads by itself, and any of them can move Admit and Verify.
  <WatchForMoves shown={some(copy all)}/>
  <WatchForMoves shown={@short}/>
  <WatchForMoves shown={@waiting?.filter(it => not is_own(it.applicant.id))}/>
  <WatchForMoves shown={@unchecked?.filter(it => not is_own(it.resident_id))}/>

  <h1>"Forester's desk"</h1>
  <dl class="stats">
    <div><dt>"Pairs out today"</dt><dd>"{@out_today.size}"</dd></div>
    <div>
      <dt>"Not reported back"</dt><dd class.danger={not @overdue.is_empty()}>"{@overdue.size}"</dd>
    </div>
    <div><dt>"Outings to approve"</dt><dd>"{@to_approve.size}"</dd></div>
    <div>
      <dt>"Certificates to check"</dt>
      <dd>
        if @unchecked is some(unchecked) { "{unchecked.size}" } else { "…" }
      </dd>
    </div>
  </dl>
  <div class="sided">
    <div class="stack" style.--gap="2rem">
      <OutingGroup title="Not reported back" days={@overdue}/>
      <OutingGroup title="To approve" days={@to_approve} empty="No pair is waiting for you."/>
      <OutingGroup title="In the forest today" days={@out_today}/>
      <OutingGroup
        title="Approved for later"
        days={own_days(all.filter(it => it.stage is :approved))}
      />
    </div>
    <div class="stack">
      if @short is some(short) { <ShortPlots all={short}/> }
      if @waiting is some(waiting) { <WaitingList all={waiting}/> }
      if @unchecked is some(unchecked) { <Unchecked certificates={unchecked}/> }
    </div>
  </div>
}

view Unchecked(certificates: [Training]) {
  <aside class="card stack" style.--gap="0.5rem">
    <h2>"Certificates to check"</h2>
    if certificates.is_empty() { <p class="muted">"You've checked them all."</p> }
    <ul class="list">
      for sent in certificates.sorted_by(it => it.sent)
          key "{sent.resident_id} {sent.course.name}" {
        <li>
          <div class="stack" style.--gap="0.4rem">
            <strong>{sent.name}</strong>
            <p class="prose">"{sent.course.label}: " <span class="muted">{sent.evidence}</span></p>
            <LatestRefusal sent={sent}/>
            <ReviewButtons sent={sent}/>
          </div>
        </li>
      }
    </ul>
  </aside>
}
