// The days that still need a report though their outing was cancelled or moved, and the correcting
// of any report.
import calls { Seen }
import fields
import time { Date }
import server/backend { Staff, Tx }
import /share/wood { Haul, Price, Split }
import ./access
import ./book_sums { Sum, of_day, of_outing }
import ./history
import ./rows/outing { Outing }
import ./rows/report { Report }
import ./rows/resident { Reason }
import ./rows/voided_day { VoidedDay, Voiding }
import ./rules/about_reports { corrects_voided_day, reports_voided_day }
import ./state { State }

// Call this when an outing is cancelled or moved, with the outing as it was.
pub fn keep_if_due(edit db: State, id: Str, outing: Outing, today: Date, how: Voiding) {
  if outing.stage(today) is not :under_way | :overdue { return }

  voided = VoidedDay { day: outing.day, how, shares: outing.shares, price: outing.price }
  db.voided_days.put(id, db.voided_days_of(id) + [voided])
}

// Refuses figures that aren't one for each of the outing's two.
pub fn divide(outing: Outing, taken: Split) -> Haul {
  (one, other) = (taken.first.resident_id, taken.second.resident_id)
  if one == other or not outing.includes(one) or not outing.includes(other) {
    fail calls.invalid("Say what each of the two took.")
  }

  :divided(taken)
}

// `place` is the day's among the outing's voided ones. That never changes, so an old screen can't
// report the wrong day.
export mutation report_voided_day(
  edit db: State,
  edit tx: Tx,
  outing_id: Text,
  place: Int,
  taken: Split,
) {
  claim if succeeds { reports_voided_day(old db, db, outing_id) }
  claim if succeeds {
    db.voided_days_of(outing_id).get(place)?.report?.haul == some(:divided(taken))
  }

  (outing, _) = access.outing(db, outing_id, tx.user_id, tx.role)
  var days = db.voided_days_of(outing_id)
  voided = days.get(place) else fail calls.not_found("That day needs no report.")
  if voided.report is not none { fail calls.forbidden("That day has already been reported.") }

  days[place] = VoidedDay { ..voided, report: Report { haul: divide(outing, taken) } }
  db.voided_days.put(outing_id, days)
  history.record(edit db, edit tx, outing_id, :reported(voided.day, taken))
}

// ## Corrections

// `place` is none for the outing's own day. A correction passes this back.
pub data ReportedDay { outing_id: Text, place: Int?, day: Date, price: Price, report: Report }

pub ReportedDay is fields.Fields

// Each of an outing's reports, in the order that their days were approved.
pub fn reported_days(db: State, outing_id: Str, outing: Outing) -> List<ReportedDay> {
  claim every it in result { is_as_saved(db, outing_id, outing, it) }
  claim every sum: Sum {
    result.sum(it => of_day(sum, it.day, it.price, it.report))
      == of_outing(db, sum, outing_id, outing)
  }

  var found = List<ReportedDay>()
  for place, voided in db.voided_days_of(outing_id) {
    invariant every it in found { is_as_saved(db, outing_id, outing, it) }
    invariant every sum: Sum {
      found.sum(it => of_day(sum, it.day, it.price, it.report))
        == db.voided_days_of(outing_id)[..place].sum(it => of_day(sum, it.day, it.price, it.report))
    }

    report = voided.report else continue
    found.push(ReportedDay { outing_id, place, day: voided.day, price: voided.price, report })
  }

  if outing.report is some(report) {
    found.push(ReportedDay { outing_id, place: none, day: outing.day, price: outing.price, report })
  }

  found
}

spec fn is_as_saved(db: State, outing_id: Str, outing: Outing, shown: ReportedDay) -> Bool {
  place = shown.place else return outing.report == shown.report
  db.voided_days_of(outing_id).get(place)?.report == shown.report
}

spec fn report_for(db: State, shown: ReportedDay) -> Report? {
  place = shown.place else return db.outings.row(shown.outing_id)?.report
  db.voided_days_of(shown.outing_id).get(place)?.report
}

export mutation correct(
  _: Staff,
  edit db: State,
  edit tx: Tx,
  seen: Seen<ReportedDay>,
  taken: Split,
  reason: Reason,
) {
  // It replaces the very report that was shown.
  claim if succeeds {
    report_for(old db, seen.value) == seen.value.report
      and report_for(db, seen.value)?.haul == some(:divided(taken))
  }

  (id, place) = (seen.value.outing_id, seen.value.place)
  (outing, part) = access.outing(db, id, tx.user_id, tx.role)
  if not access.may_correct(part) {
    fail calls.forbidden("Another forester has to correct your own report.")
  }

  saved = reported_days(db, id, outing).first_where(it => it.place == place)
    else fail calls.not_found("That day has no report.")
  seen.check_unchanged(saved)
  if saved.report.haul is :divided(earlier) and earlier.is_same_as(taken) {
    fail calls.invalid("Those are already the figures.")
  }

  report = Report { haul: divide(outing, taken), corrections: saved.report.corrections + 1 }
  if place is some(at) {
    replace_report(edit db, id, at, report)
  } else {
    if outing.status is not :done { panic("only an outing that's done has its own report") }
    db.outings.put(id, Outing { ..outing, report })
  }

  history.record(edit db, edit tx, id, :corrected(saved.day, saved.report.haul, taken, reason))
}

fn replace_report(edit db: State, id: Str, place: Int, report: Report) {
  proved require db.voided_days_of(id).get(place)?.report is some(was)
    and was.corrections < report.corrections
  claim corrects_voided_day(old db, db, id)

  var days = db.voided_days_of(id)
  days[place] = VoidedDay { ..days[place], report }
  db.voided_days.put(id, days)
}
