// Reporting a voided day, and correcting any report. planning.stet reports an outing's own day, and
// approved_days.stet says how the two kinds of day differ.
import calls { Seen }
import server/backend { Staff, Tx }
import /share/wood { Haul, Price, Split }
import ./access
import ./approved_days { ReportedDay, reported_days }
import ./history
import ./rows/outing { Outing }
import ./rows/report { Report }
import ./rows/resident { Reason }
import ./rows/voided_day { VoidedDay }
import ./rules/about_reports { corrects_voided_day, reports_voided_day }
import ./state { State }

// Refuses figures that aren't one for each of the outing's two.
pub fn divide(outing: Outing, taken: Split) -> Haul {
  (one, other) = (taken.first.resident_id, taken.second.resident_id)
  if one == other or not outing.includes(one) or not outing.includes(other) {
    fail calls.invalid("Say what each of the two took.")
  }

  :divided(taken)
}

// A day's `place` never changes, so an old screen can't report the wrong one.
export mutation report_voided_day(
  edit db: State,
  edit tx: Tx,
  outing_id: Text,
  place: Int,
  taken: Split,
) {
  claim if succeeds { reports_voided_day(old db, db, outing_id) }
  claim if succeeds {
    db.voided_days_of(outing_id).get(place)?.report?.haul == some(:divided(taken))
  }

  (outing, _) = access.outing(db, outing_id, tx.user_id, tx.role)
  var days = db.voided_days_of(outing_id)
  voided = days.get(place) else fail calls.not_found("That day needs no report.")
  if voided.report is not none { fail calls.forbidden("That day has already been reported.") }

  days[place] = VoidedDay { ..voided, report: Report { haul: divide(outing, taken) } }
  db.voided_days.put(outing_id, days)
  history.record(edit db, edit tx, outing_id, :reported(voided.day, taken))
}

// ## Corrections

spec fn report_for(db: State, shown: ReportedDay) -> Report? {
  place = shown.place else return db.outings.row(shown.outing_id)?.report
  db.voided_days_of(shown.outing_id).get(place)?.report
}

export mutation correct(
  _: Staff,
  edit db: State,
  edit tx: Tx,
  seen: Seen<ReportedDay>,
  taken: Split,
  reason: Reason,
) {
  // It replaces the very report that was shown.
  claim if succeeds {
    report_for(old db, seen.value) == seen.value.report
      and report_for(db, seen.value)?.haul == some(:divided(taken))
  }

  (id, place) = (seen.value.outing_id, seen.value.place)
  (outing, part) = access.outing(db, id, tx.user_id, tx.role)
  if not access.may_correct(part) {
    fail calls.forbidden("Another forester has to correct your own report.")
  }

  saved = reported_days(db, id, outing).first_where(it => it.place == place)
    else fail calls.not_found("That day has no report.")
  seen.check_unchanged(saved)
  if saved.report.haul is :divided(earlier) and earlier.is_same_as(taken) {
    fail calls.invalid("Those are already the figures.")
  }

  report = Report { haul: divide(outing, taken), corrections: saved.report.corrections + 1 }
  if place is some(at) {
    replace_report(edit db, id, at, report)
  } else {
    if outing.status is not :done { panic("only an outing that's done has its own report") }
    db.outings.put(id, Outing { ..outing, report })
  }

  history.record(edit db, edit tx, id, :corrected(saved.day, saved.report.haul, taken, reason))
}

fn replace_report(edit db: State, id: Str, place: Int, report: Report) {
  proved require db.voided_days_of(id).get(place)?.report is some(was)
    and was.corrections < report.corrections
  claim corrects_voided_day(old db, db, id)

  var days = db.voided_days_of(id)
  days[place] = VoidedDay { ..days[place], report }
  db.voided_days.put(id, days)
}
