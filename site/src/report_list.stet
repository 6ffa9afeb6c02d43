// What's reported for each of an outing's days, and the forester's way to correct it.
import calls
import widgets/dialog
import ../../share/wood { price_text }
import ../../src/approved_days { ReportedDay }
import ../../src/outings { ListedOuting }
import ../../src/reports
import ./listed_days { day_key }
import ./outing_parts { day_text, name_in }
import ./report_fields { TakenFields }

pub view ReportList(outing: ListedOuting, reports: [ReportedDay], may_correct: Bool) {
  if reports.is_empty() { return }

  <div class="card">
    <h2>"Taken home"</h2>
    <ul class="list reports">
      for reported in reports key day_key(reported.outing_id, reported.place) {
        <ReportRow outing={outing} reported={reported} may_correct={may_correct}/>
      }
    </ul>
  </div>
}

view ReportRow(outing: ListedOuting, reported: ReportedDay, may_correct: Bool) {
  live decision = calls.deciding_on(reported)
  live day = day_text(reported.day)
  live figures = reported.report.haul.text(id => name_in(outing, id))
  var is_correcting = false

  <li>
    <div><strong>{@figures}</strong><small>"{@day}, at {price_text(reported.price)}"</small></div>
    if may_correct {
      <button class="small" aria-label="Correct {@day}" on.click={@is_correcting = true}>
        "Correct"
      </button>
    }
    if @is_correcting {
      <dialog.Dialog aria-label="Correct the report" on.close={@is_correcting = false}>
        <form
          on.submit={
            await Server.reports.correct(@decision.seen, form)
            @is_correcting = false
          }
        >
          <hgroup><h2>"Correct the report"</h2><p>"For {@day}, it says {@figures}."</p></hgroup>
          <div class="field-row"><TakenFields outing={outing}/></div>
          <div><label>"Reason" <textarea name="reason" required></textarea></label></div>
          <p class="muted">"The pair are mailed the new figures and your reason."</p>
          <footer>
            <button type="button" on.click={@is_correcting = false}>"Cancel"</button>
            <button class="primary">"Save the correction"</button>
          </footer>
        </form>
      </dialog.Dialog>
    }
  </li>
}
