// The ways that an outing is drawn in a list.
import locale
import time { Date }
import ../../share/stage { Stage }
import ../../src/outings { ListedOuting }

pub fn day_text(day: Date) -> Text {
  "{locale.date(day, :short_weekday)}, {locale.date(day, :month_and_day)}"
}

pub fn pair_text(outing: ListedOuting) -> Text { "{outing.proposer} and {outing.partner}" }

table tone(stage: Stage) -> Literal {
  :proposed or :agreed    => "warning"
  :approved or :under_way => "success"
  :overdue or :rejected   => "danger"
  else                    => ""
}

pub view StageBadge(stage: Stage) { <span class="badge {tone(stage)}">{stage.label}</span> }

// A heading and its outings. With no outings and nothing to say if it's `empty`, it isn't drawn.
pub view OutingGroup(title: Str, outings: [ListedOuting], empty: Str = "") {
  if outings.is_empty() and empty.is_empty() { return }

  <div class="stack group" role="group" aria-label={title}>
    <h2>{title}</h2>
    if outings.is_empty() { <p class="empty">{empty}</p> }
    for outing in outings key outing.terms.id { <OutingLink outing={outing}/> }
  </div>
}

view OutingLink(outing: ListedOuting) {
  live day = outing.terms.day

  <a class="card outing" href="/outings/{outing.terms.id}">
    <span class="leaf"><small>{locale.date(@day, :short_month)}</small><b>"{@day.day}"</b></span>
    <span class="words">
      <strong>{outing.plot}</strong>
      <span class="muted">"{locale.date(@day, :weekday)} · {pair_text(outing)}"</span>
    </span>
    <StageBadge stage={outing.stage}/>
  </a>
}
