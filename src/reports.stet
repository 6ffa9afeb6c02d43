// The days that still need a report though their outing was cancelled or moved.
import calls
import time { Date }
import server/backend { Tx }
import /share/wood { Haul, Split }
import ./access
import ./forest_rules { reports_voided_day }
import ./history
import ./rows/outing { Outing }
import ./rows/report { Report }
import ./rows/voided_day { VoidedDay, Voiding }
import ./state { State }

// Call this when an outing is cancelled or moved, with the outing as it was.
pub fn keep_if_due(edit db: State, id: Str, outing: Outing, today: Date, how: Voiding) {
  if outing.stage(today) is not :under_way | :overdue { return }

  voided = VoidedDay { day: outing.day, how, shares: outing.shares, price: outing.price }
  db.voided_days.put(id, db.voided_days_of(id) + [voided])
}

// Refuses figures that aren't one for each of the outing's two.
pub fn divide(outing: Outing, taken: Split) -> Haul {
  (one, other) = (taken.first.resident_id, taken.second.resident_id)
  if one == other or not outing.includes(one) or not outing.includes(other) {
    fail calls.invalid("Say what each of the two took.")
  }

  :divided(taken)
}

// `place` is the day's among the outing's voided ones. That never changes, so an old screen can't
// report the wrong day.
export mutation report_voided_day(
  edit db: State,
  edit tx: Tx,
  outing_id: Text,
  place: Int,
  taken: Split,
) {
  claim if succeeds { reports_voided_day(old db, db, outing_id) }
  claim if succeeds {
    db.voided_days_of(outing_id).get(place)?.report?.haul == some(:divided(taken))
  }

  (outing, _) = access.outing(db, outing_id, tx.user_id, tx.role)
  var days = db.voided_days_of(outing_id)
  voided = days.get(place) else fail calls.not_found("That day needs no report.")
  if voided.report is not none { fail calls.forbidden("That day has already been reported.") }

  days[place] = VoidedDay { ..voided, report: Report { haul: divide(outing, taken) } }
  db.voided_days.put(outing_id, days)
  history.record(edit db, edit tx, outing_id, :reported(voided.day, taken))
}
