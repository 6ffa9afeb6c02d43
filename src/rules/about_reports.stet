// The rules about reports and their corrections, in the order of `State.rules`.
import server/saved_state { Tx }
import ../forest_time { day_of }
import ../rows/outing { Outing }
import ../rows/report { Report }
import ../rows/voided_day { VoidedDay }
import ../state { State }
import ./terms { follows, is_between_pair, is_by_forester, is_corrected }

// ## Reports

pub fn due_days_are_kept(before: State, after: State, tx: Tx) -> Bool {
  after.outings.all_changes(before.outings, (id, _, _) => {
    voided = newly_voided(before, after, tx, id) else return true
    after.voided_days_of(id) == before.voided_days_of(id) + [voided]
  })
}

// The approved day that had come, if this change takes it from its outing without a report.
fn newly_voided(before: State, after: State, tx: Tx, id: Str) -> VoidedDay? {
  (earlier, later) = (try before.outings.get(id), try after.outings.get(id))
  if earlier.status is not :approved or day_of(tx.now) < earlier.day { return none }
  if later.status is :approved | :done and later.day == earlier.day { return none }
  VoidedDay {
    day: earlier.day,
    how: if later.status.is_open { :moved } else { :called_off },
    shares: earlier.shares,
    price: earlier.price,
  }
}

// `forester_corrects` says who may make a correction.
pub fn voided_days_only_take_reports(before: State, after: State, tx: Tx) -> Bool {
  after.voided_days.all_changes(before.voided_days, (id, _, _) => {
    outing = after.outings.get(id) else return false
    newly_voided(before, after, tx, id) is not none
      or ((is_by_forester(tx) or outing.includes(tx.user_id))
        and reports_voided_day(before, after, id))
      or corrects_voided_day(before, after, id)
  })
}

// A day that had no report gets one, and the outing's other voided days stay as they were.
pub fn reports_voided_day(before: State, after: State, id: Str) -> Bool {
  (earlier, later) = (before.voided_days_of(id), after.voided_days_of(id))
  if later.size != earlier.size { return false }

  places = List.filled_by(earlier.size, i => i)
  places.any(i => {
    later[i].report is not none
      and earlier[i] == VoidedDay { ..later[i], report: none }
      and places.all(other => other == i or later[other] == earlier[other])
  })
}

pub fn only_reports_take_wood(before: State, after: State, tx: Tx) -> Bool {
  after.outings.all_changes(before.outings, (_, was, row) => {
    outing = row else return true
    if outing.status is :done {
      is_corrected(was, outing) or (outing.day <= day_of(tx.now) and outing.report is not none)
    } else {
      outing.report == was?.report
    }
  })
}

pub fn reports_name_the_pair(before: State, after: State) -> Bool {
  after.outings.all_changes(before.outings, (_, was, row) => {
    outing = row else return true
    outing.report == was?.report or is_divided(outing, outing.report)
  })
    and after.voided_days.all_changes(before.voided_days, (id, _, _) => {
      outing = after.outings.get(id) else return false
      (earlier, later) = (before.voided_days_of(id), after.voided_days_of(id))
      List.filled_by(later.size, i => i).all(i => {
        later[i].report == earlier.get(i)?.report or is_divided(outing, later[i].report)
      })
    })
}

fn is_divided(outing: Outing, report: Report?) -> Bool {
  report?.haul is some(:divided(taken)) and is_between_pair(outing, taken)
}

// ## Corrections

pub fn forester_corrects(before: State, after: State, tx: Tx) -> Bool {
  after.outings.all_changes(before.outings, (_, was, row) => {
    outing = row else return true
    was?.status != some(:done) or (may_correct(tx, outing) and is_corrected(was, outing))
  })
    and after.voided_days.all_changes(before.voided_days, (id, _, _) => {
      outing = after.outings.get(id) else return false
      may_correct(tx, outing) or not corrects_voided_day(before, after, id)
    })
}

fn may_correct(tx: Tx, outing: Outing) -> Bool {
  is_by_forester(tx) and not outing.includes(tx.user_id)
}

// One day's report is corrected, and all else about the outing's voided days stays as it was.
pub fn corrects_voided_day(before: State, after: State, id: Str) -> Bool {
  (earlier, later) = (before.voided_days_of(id), after.voided_days_of(id))
  if later.size != earlier.size { return false }

  places = List.filled_by(earlier.size, i => i)
  places.any(i => {
    follows(earlier[i].report, later[i].report)
      and later[i] == VoidedDay { ..earlier[i], report: later[i].report }
      and places.all(other => other == i or later[other] == earlier[other])
  })
}
