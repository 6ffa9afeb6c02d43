// The ways that an outing is drawn in a list.
import locale
import time { Date }
import ../../share/pair { pair_names }
import ../../share/stage { Stage }
import ../../share/wood { Price, Split, deal_text }
import ../../src/outings { ListedOuting, UnreportedDay }

pub fn day_text(day: Date) -> Text {
  "{locale.date(day, :short_weekday)}, {locale.date(day, :month_and_day)}"
}

pub fn pair_text(outing: ListedOuting) -> Text { pair_names(outing.proposer, outing.partner) }

pub fn name_in(outing: ListedOuting, id: Str) -> Text {
  if id == outing.terms.proposer_id { outing.proposer } else { outing.partner }
}

pub fn shares_text(outing: ListedOuting, shares: Split?, price: Price) -> Text {
  deal_text(shares, price, id => name_in(outing, id))
}

table tone(stage: Stage) -> Literal {
  :proposed or :agreed    => "warning"
  :approved or :under_way => "success"
  :overdue or :rejected   => "danger"
  else                    => ""
}

pub view StageBadge(stage: Stage) { <span class="badge {tone(stage)}">{stage.label}</span> }

// An outing's own day, or else one of its voided days.
pub data ListedDay { outing: ListedOuting, voided: UnreportedDay? = none }

fn ListedDay.day(self) -> Date { @voided?.day else @outing.terms.day }
pub fn ListedDay.stage(self) -> Stage { @voided?.stage else @outing.stage }

fn ListedDay.deal(self) -> Text {
  if @voided is some(voided) { return shares_text(@outing, voided.shares, voided.price) }
  shares_text(@outing, @outing.terms.shares, @outing.terms.price)
}

pub fn own_days(outings: [ListedOuting]) -> List<ListedDay> {
  outings.map(outing => ListedDay { outing })
}

// Every day that needs a report, earliest first.
pub fn due_days(outings: [ListedOuting]) -> List<ListedDay> {
  voided = outings.flat_map(outing => outing.unreported.map(voided => ListedDay { outing, voided }))
  (voided + own_days(outings.filter(it => it.steps.has(:report_back)))).sorted_by(it => it.day())
}

// A heading and its outings. With no outings and nothing to say if it's `empty`, it isn't drawn.
pub view OutingGroup(title: Str, days: [ListedDay], empty: Str = "") {
  if days.is_empty() and empty.is_empty() { return }

  <div class="stack group" role="group" aria-label={title}>
    <h2>{title}</h2>
    if days.is_empty() { <p class="empty">{empty}</p> }
    for listed in days key "{listed.outing.terms.id} {listed.voided?.place else -1}" {
      <OutingLink listed={listed}/>
    }
  </div>
}

view OutingLink(listed: ListedDay) {
  live outing = listed.outing
  live day = listed.day()

  <a class="card outing" href="/outings/{@outing.terms.id}">
    <span class="leaf"><small>{locale.date(@day, :short_month)}</small><b>"{@day.day}"</b></span>
    <span class="words">
      <strong>{@outing.plot}</strong>
      <span class="muted">"{locale.date(@day, :weekday)} · {pair_text(@outing)}"</span>
      <small class="deal">{listed.deal()}</small>
    </span>
    <span class="row">
      if listed.voided is some(voided) { <span class="badge warning">{voided.how.label}</span> }
      <StageBadge stage={listed.stage()}/>
    </span>
  </a>
}
