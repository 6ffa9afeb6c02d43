// Each approved day that has come needs one report. Such a day is saved in one of two ways:
// - The outing's own day is in its `Outing` row, which takes the report too.
// - If the outing is cancelled or moved before that report, the day is copied to a `VoidedDay`,
//   with its shares and its price. An outing can have any number of those.
//
// The page is sent neither row, but these:
// - Until its report, an own day is a `ListedOuting` whose steps have `report_back`, and a voided
//   day is one of that outing's `UnreportedDay`s. The page makes a `ListedDay` of either.
// - After its report, either is a `ReportedDay`.
import fields
import time { Date }
import /share/stage { Stage }
import /share/wood { Price, Split }
import ./book_sums { Sum, of_day, of_outing }
import ./rows/outing { Outing }
import ./rows/report { Report }
import ./rows/voided_day { VoidedDay, Voiding }
import ./state { State }

// Which of an outing's days is meant. It's none for the own day, and otherwise a position among the
// voided ones. Those are only added to, so a position always means the same day.
pub type Place = Int?

// Call this when an outing is cancelled or moved, with the outing as it was.
pub fn keep_if_due(edit db: State, id: Str, outing: Outing, today: Date, how: Voiding) {
  if outing.stage(today) is not :under_way | :overdue { return }

  voided = VoidedDay { day: outing.day, how, shares: outing.shares, price: outing.price }
  db.voided_days.put(id, db.voided_days_of(id) + [voided])
}

// ## Until the report

// Its stage is `under_way` or `overdue`.
pub data UnreportedDay {
  place: Int,
  day: Date,
  how: Voiding,
  stage: Stage,
  shares: Split?,
  price: Price,
}

pub fn unreported(days: [VoidedDay], today: Date) -> List<UnreportedDay> {
  claim are_unreported(days, result)

  var found = List<UnreportedDay>()
  for place, voided in days {
    invariant are_unreported(days[..place], found)

    if voided.report is not none { continue }

    stage: Stage = if voided.day < today { :overdue } else { :under_way }
    found.push(UnreportedDay {
      place,
      day: voided.day,
      how: voided.how,
      stage,
      shares: voided.shares,
      price: voided.price,
    })
  }

  found
}

pub spec fn are_unreported(voided: [VoidedDay], shown: [UnreportedDay]) -> Bool {
  (every place in 0..voided.size {
    if voided[place].report is none {
      any it in shown { it.place == place and it.day == voided[place].day }
    }
  }) and (every it in shown { voided.get(it.place) is some(saved) and saved.report is none })
}

// ## After the report

// A correction passes this back.
pub data ReportedDay { outing_id: Text, place: Place, day: Date, price: Price, report: Report }

pub ReportedDay is fields.Fields

// Each of an outing's reports, in the order that their days were approved.
pub fn reported_days(db: State, outing_id: Str, outing: Outing) -> List<ReportedDay> {
  claim every it in result { is_as_saved(db, outing_id, outing, it) }
  claim every sum: Sum {
    result.sum(it => of_day(sum, it.day, it.price, it.report))
      == of_outing(db, sum, outing_id, outing)
  }

  var found = List<ReportedDay>()
  for place, voided in db.voided_days_of(outing_id) {
    invariant every it in found { is_as_saved(db, outing_id, outing, it) }
    invariant every sum: Sum {
      found.sum(it => of_day(sum, it.day, it.price, it.report))
        == db.voided_days_of(outing_id)[..place].sum(it => of_day(sum, it.day, it.price, it.report))
    }

    report = voided.report else continue
    found.push(ReportedDay { outing_id, place, day: voided.day, price: voided.price, report })
  }

  if outing.report is some(report) {
    found.push(ReportedDay { outing_id, place: none, day: outing.day, price: outing.price, report })
  }

  found
}

spec fn is_as_saved(db: State, outing_id: Str, outing: Outing, shown: ReportedDay) -> Bool {
  place = shown.place else return outing.report == shown.report
  db.voided_days_of(outing_id).get(place)?.report == shown.report
}
