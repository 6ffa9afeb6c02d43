// The one shape in which the page draws an outing's day, whether that's its own or a voided one.
// src/approved_days.stet says what those are.
import time { Date }
import ../../share/stage { Stage }
import ../../share/wood { Price, Split }
import ../../src/approved_days { Place }
import ../../src/outings { ListedOuting }
import ../../src/rows/voided_day { Voiding }

// An own day needn't be approved yet. It has no `place` and no `voiding`.
pub data ListedDay {
  outing: ListedOuting,
  place: Place,
  voiding: Voiding?,
  day: Date,
  stage: Stage,
  shares: Split?,
  price: Price,
}

pub fn own_day(outing: ListedOuting) -> ListedDay {
  terms = outing.terms
  ListedDay {
    outing,
    place: none,
    voiding: none,
    day: terms.day,
    stage: outing.stage,
    shares: terms.shares,
    price: terms.price,
  }
}

pub fn own_days(outings: [ListedOuting]) -> List<ListedDay> { outings.map(it => own_day(it)) }

// Those of its voided days that still need a report.
pub fn voided_days(outing: ListedOuting) -> List<ListedDay> {
  outing.unreported.map(it => ListedDay {
    outing,
    place: it.place,
    voiding: it.how,
    day: it.day,
    stage: it.stage,
    shares: it.shares,
    price: it.price,
  })
}

// Every day that needs a report, earliest first.
pub fn due_days(outings: [ListedOuting]) -> List<ListedDay> {
  own = own_days(outings.filter(it => it.steps.has(:report_back)))
  (outings.flat_map(it => voided_days(it)) + own).sorted_by(it => it.day)
}

// Tells a day's row from the others in a list.
pub fn day_key(outing_id: Str, place: Place) -> Text {
  if place is some(position) { "{outing_id} voided {position}" } else { "{outing_id} own" }
}
