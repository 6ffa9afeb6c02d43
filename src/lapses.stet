// Saves a resident or a plot, and cancels the coming outings that this makes unworkable. Both are
// one change, so there's no moment at which an uncovered pair holds an approval.
import time { Date }
import server/backend { Tx }
import ./approved_days
import ./forest_time { day_of }
import ./history
import ./obstacles
import ./rows/outing { Outing }
import ./rows/plot { Plot }
import ./rows/resident { Resident }
import ./rows/voided_day { VoidedDay }
import ./rules/about_outings { all_can_stand }
import ./rules/all_outings { all_coming_are_workable }
import ./state { State }

pub fn save_resident(edit db: State, edit tx: Tx, id: Str, resident: Resident) {
  claim all_can_stand(db, tx, db.outings_of(id))

  // It only adds to the histories of that resident's outings.
  claim every key: (Text, Text) {
    db.entries.row(key) == (old db).entries.row(key) or db.outings.row(key.0)?.includes(id) == true
  }

  claim if all_coming_are_workable(old db, day_of(tx.now)) {
    all_coming_are_workable(db, day_of(tx.now))
  }

  db.residents.put(id, resident)
  cancel_unworkable(edit db, edit tx, db.outings.all_with_key(it => it.person, id).keys())
}

pub fn save_plot(edit db: State, edit tx: Tx, id: Str, plot: Plot) {
  claim all_can_stand(db, tx, db.outings_on(id))
  claim if all_coming_are_workable(old db, day_of(tx.now)) {
    all_coming_are_workable(db, day_of(tx.now))
  }

  db.plots.put(id, plot)
  cancel_unworkable(edit db, edit tx, db.outings.all_with_key(it => it.plot, id).keys())
}

// The outings are as they were, except that some open ones among `ids` have been cancelled.
spec fn only_cancelled(before: State, after: State, ids: [Text]) -> Bool {
  every id: Text {
    after.outings.row(id) == before.outings.row(id)
      or (ids.has(id)
        and before.outings.row(id) is some(was)
        and was.status.is_open
        and after.outings.row(id) == some(Outing { ..was, status: :cancelled }))
  }
}

// Nobody loses an outing that could have gone ahead, and the past is left alone.
spec fn only_unworkable_changed(before: State, after: State, today: Date) -> Bool {
  every id: Text {
    if before.outings.row(id) is some(was) and (was.day < today or after.is_workable(was)) {
      after.outings.row(id) == some(was)
    }
  }
}

// The histories are as they were, except that those of the changed outings among `ids` have grown.
spec fn only_recorded(before: State, after: State, ids: [Text]) -> Bool {
  every key: (Text, Text) {
    after.entries.row(key) == before.entries.row(key)
      or (before.entries.row(key) is none
        and ids.has(key.0)
        and after.outings.row(key.0) is not none
        and after.outings.row(key.0) != before.outings.row(key.0)
        and after.entries.row(key)?.owner == key.0)
  }
}

// Each approved day that had come, and whose outing has changed, is now voided. No other is.
spec fn only_due_days_voided(before: State, after: State, today: Date) -> Bool {
  every id: Text {
    if before.outings.row(id) is some(was)
        and was.status is :approved
        and was.day <= today
        and after.outings.row(id) != some(was) {
      after.voided_days_of(id)
        == before.voided_days_of(id)
          + [VoidedDay { day: was.day, how: :called_off, shares: was.shares, price: was.price }]
    } else {
      after.voided_days.row(id) == before.voided_days.row(id)
    }
  }
}

spec fn may_stand(db: State, id: Str, today: Date) -> Bool {
  if db.outings.row(id) is some(outing) and outing.is_coming(today) { db.is_workable(outing) }
}

fn cancel_unworkable(edit db: State, edit tx: Tx, ids: [Text]) {
  claim only_cancelled(old db, db, ids) and only_recorded(old db, db, ids)
  claim only_unworkable_changed(old db, db, day_of(tx.now))
  claim only_due_days_voided(old db, db, day_of(tx.now))
  claim every id in ids { may_stand(db, id, day_of(tx.now)) }

  today = day_of(tx.now)
  var reasons = List<(Text, Text)>()
  for done, id in ids {
    invariant only_cancelled(old db, db, ids)
    invariant every noted in reasons {
      ids.has(noted.0)
        and db.outings.row(noted.0) is not none
        and db.outings.row(noted.0) != (old db).outings.row(noted.0)
    }

    invariant only_unworkable_changed(old db, db, today)
    invariant only_due_days_voided(old db, db, today)
    invariant every i in 0..done { may_stand(db, ids[i], today) }

    outing = db.outing(id)
    if not outing.is_coming(today) or db.is_workable(outing) { continue }

    reasons.push((id, obstacles.why_unworkable(db, outing)))
    db.outings.put(id, Outing { ..outing, status: :cancelled })
    approved_days.keep_if_due(edit db, id, outing, today, :called_off)
  }

  for (id, reason) in reasons {
    invariant only_recorded(old db, db, ids)

    history.record(edit db, edit tx, id, :lapsed(reason))
  }
}
