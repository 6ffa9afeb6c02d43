// The ways that an outing is drawn in a list.
import locale
import time { Date }
import ../../share/pair { pair_names }
import ../../share/stage { Stage }
import ../../share/wood { Price, Split, deal_text }
import ../../src/outings { ListedOuting }
import ./listed_days { ListedDay, day_key }

pub fn day_text(day: Date) -> Text {
  "{locale.date(day, :short_weekday)}, {locale.date(day, :month_and_day)}"
}

pub fn pair_text(outing: ListedOuting) -> Text { pair_names(outing.proposer, outing.partner) }

pub fn name_in(outing: ListedOuting, id: Str) -> Text {
  if id == outing.terms.proposer_id { outing.proposer } else { outing.partner }
}

pub fn shares_text(outing: ListedOuting, shares: Split?, price: Price) -> Text {
  deal_text(shares, price, id => name_in(outing, id))
}

pub fn planned_text(listed: ListedDay) -> Text {
  shares_text(listed.outing, listed.shares, listed.price)
}

table tone(stage: Stage) -> Literal {
  :proposed or :agreed    => "warning"
  :approved or :under_way => "success"
  :overdue or :rejected   => "danger"
  else                    => ""
}

pub view StageBadge(stage: Stage) { <span class="badge {tone(stage)}">{stage.label}</span> }

// A heading and its outings. With no outings and nothing to say if it's `empty`, it isn't drawn.
pub view OutingGroup(title: Str, days: [ListedDay], empty: Str = "") {
  if days.is_empty() and empty.is_empty() { return }

  <div class="stack group" role="group" aria-label={title}>
    <h2>{title}</h2>
    if days.is_empty() { <p class="empty">{empty}</p> }
    for listed in days key day_key(listed.outing.terms.id, listed.place) {
      <OutingLink listed={listed}/>
    }
  </div>
}

view OutingLink(listed: ListedDay) {
  live outing = listed.outing
  live day = listed.day

  <a class="card outing" href="/outings/{@outing.terms.id}">
    <span class="leaf"><small>{locale.date(@day, :short_month)}</small><b>"{@day.day}"</b></span>
    <span class="words">
      <strong>{@outing.plot}</strong>
      <span class="muted">"{locale.date(@day, :weekday)} · {pair_text(@outing)}"</span>
      <small class="deal">{planned_text(listed)}</small>
    </span>
    <span class="row">
      if listed.voiding is some(how) { <span class="badge warning">{how.label}</span> }
      <StageBadge stage={listed.stage}/>
    </span>
  </a>
}
