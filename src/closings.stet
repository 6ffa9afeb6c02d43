// Closing a plot cancels its coming outings, and shelves each with the status that it had.
// Reopening it brings back those that can still go ahead. Most of the claims here are steps toward
// the proofs in `State.rules`.
import time { Date }
import server/backend { Tx }
import ./forest_time { day_of }
import ./history
import ./lapses
import ./obstacles
import ./rows/outing { Outing }
import ./rows/plot { Plot }
import ./rules/all_outings { has_few_unanswered, is_only_booking_for_day, is_only_one_for_pair }
import ./state { State }
import ./stock { has_enough }

pub fn close(edit db: State, edit tx: Tx, plot_id: Str, plot: Plot) {
  proved require db.plots.row(plot_id) == some(plot) and not plot.is_closed
  claim identical(db.tallies, (old db).tallies)

  shelve(edit db, plot_id, day_of(tx.now))
  lapses.save_plot(edit db, edit tx, plot_id, plot.switched())
}

fn shelve(edit db: State, plot_id: Str, today: Date) {
  claim every id: Text {
    if db.outings.row(id) is some(outing)
        and outing.plot_id == plot_id
        and outing.is_coming(today) {
      db.shelved.row(id) == some(outing.status)
    } else {
      db.shelved.row(id) == (old db).shelved.row(id)
    }
  }

  ids = db.outings.all_with_key(it => it.plot, plot_id).keys()
  for done, id in ids {
    invariant every other: Text {
      if ids[..done].has(other) and db.outings.row(other) is some(it) and it.is_coming(today) {
        db.shelved.row(other) == some(it.status)
      } else {
        db.shelved.row(other) == (old db).shelved.row(other)
      }
    }

    outing = db.outing(id)
    if outing.is_coming(today) { db.shelved.put(id, outing.status) }
  }
}

// An outing as it stood before the closing. It has come back, unless there's an `obstacle`.
pub data Shelved { id: Text, outing: Outing, obstacle: Text? = none }

pub fn reopen(edit db: State, edit tx: Tx, plot_id: Str, plot: Plot) -> List<Shelved> {
  proved require db.plots.row(plot_id) == some(plot) and plot.is_closed
  claim identical(db.tallies, (old db).tallies)
  claim only_returned(old db, db, tx, plot_id) and only_unshelved(old db, db, plot_id)
  claim proposals_fit(old db, db, day_of(tx.now))
  claim every key: (Text, Text) {
    db.entries.row(key) == (old db).entries.row(key)
      or ((old db).entries.row(key) is none
        and db.outings.row(key.0) != (old db).outings.row(key.0))
  }

  // The forester is told the truth.
  claim if succeeds {
    every it in result { is_told_truly(old db, db, it) }
  }

  // Wood may have run short, so whoever was furthest along gets it first.
  shelved = shelved_on(db, plot_id).sorted_by(it => (-Int(it.outing.status), it.outing.day))
  db.plots.put(plot_id, plot.switched())
  told = bring_back_all(edit db, tx, plot_id, shelved)
  unshelve(edit db, plot_id)
  record_returns(edit db, edit tx, told)

  // This stands in for `lapses.save_plot`, since a reopening never cancels anything.
  if db.outings_on(plot_id)
      .any((_, it) => it.is_coming(day_of(tx.now)) and not db.is_workable(it)) {
    panic("its closing left no outing to come, and only workable ones came back")
  }

  told
}

spec fn is_shelved(db: State, plot_id: Str, it: Shelved) -> Bool {
  it.outing.plot_id == plot_id
    and it.outing.status.is_open
    and it.outing.proposer_id != it.outing.partner_id
    and db.shelved.row(it.id) == some(it.outing.status)
    and db.outings.row(it.id) == some(Outing { ..it.outing, status: :cancelled })
}

fn shelved_on(db: State, plot_id: Str) -> List<Shelved> {
  claim result.all_distinct(it => it.id)
  claim every it in result { is_shelved(db, plot_id, it) }

  ids = db.outings.all_with_key(it => it.plot, plot_id).keys().filter(id => db.shelved.has(id))
  ids.map(id => {
    (some(saved), some(status)) = (db.outings.get(id), db.shelved.get(id)) else never
    if saved.status is not :cancelled or not status.is_open { panic("only a closing shelves") }
    if saved.proposer_id == saved.partner_id { panic("nobody works alone") }
    Shelved { id, outing: Outing { ..saved, status } }
  })
}

spec fn only_unshelved(before: State, after: State, plot_id: Str) -> Bool {
  every id: Text {
    after.shelved.row(id)
      == if before.outings.row(id)?.plot_id == plot_id { none } else { before.shelved.row(id) }
  }
}

fn unshelve(edit db: State, plot_id: Str) {
  claim only_unshelved(old db, db, plot_id)

  ids = db.outings.all_with_key(it => it.plot, plot_id).keys()
  for done, id in ids {
    invariant every other: Text {
      db.shelved.row(other)
        == if ids[..done].has(other) { none } else { (old db).shelved.row(other) }
    }

    db.shelved.remove(id)
  }
}

// The outings are as they were, except that some of the plot's shelved ones stand again.
spec fn only_returned(before: State, after: State, tx: Tx, plot_id: Str) -> Bool {
  every id: Text {
    after.outings.row(id) == before.outings.row(id)
      or (after.outings.row(id) is some(outing)
        and is_shelved(before, plot_id, Shelved { id, outing })
        and obstacles.may_work_later(after, tx, outing))
  }
}

// Each agreement or approval that's back has its day to itself, and the wood that it holds.
spec fn bookings_fit(before: State, after: State, plot_id: Str, today: Date) -> Bool {
  every id: Text {
    if after.outings.row(id) is some(back)
        and before.outings.row(id) != some(back)
        and back.status.is_booked {
      is_only_booking_for_day(after, id, back) and has_enough(after, plot_id, today)
    }
  }
}

// No proposal that's back is its pair's second for that day, or its proposer's eleventh.
spec fn proposals_fit(before: State, after: State, today: Date) -> Bool {
  every id: Text {
    if after.outings.row(id) is some(back)
        and before.outings.row(id) != some(back)
        and back.status is :proposed {
      is_only_one_for_pair(after, id, back) and has_few_unanswered(after, back.proposer_id, today)
    }
  }
}

spec fn is_told_truly(before: State, after: State, it: Shelved) -> Bool {
  it.outing.status.is_open
    and before.outings.row(it.id) == some(Outing { ..it.outing, status: :cancelled })
    and after.outings.row(it.id)
      == if it.obstacle is none { some(it.outing) } else { before.outings.row(it.id) }
}

// Proposals have to come last, since a booking that came back after one could repeat its day.
fn bring_back_all(edit db: State, tx: Tx, plot_id: Str, shelved: [Shelved]) -> List<Shelved> {
  proved require shelved.all_distinct(it => it.id)
  proved require every it in shelved { is_shelved(db, plot_id, it) }
  proved require every i in 0..shelved.size {
    every j in 0..i {
      shelved[j].outing.status.is_booked or shelved[i].outing.status is :proposed
    }
  }

  claim only_returned(old db, db, tx, plot_id)
  claim bookings_fit(old db, db, plot_id, day_of(tx.now))
  claim proposals_fit(old db, db, day_of(tx.now))
  claim every it in result { is_told_truly(old db, db, it) }

  var told = List<Shelved>()
  for done, it in shelved {
    invariant only_returned(old db, db, tx, plot_id)
    invariant bookings_fit(old db, db, plot_id, day_of(tx.now))
    invariant proposals_fit(old db, db, day_of(tx.now))
    invariant every i in done..shelved.size { is_shelved(db, plot_id, shelved[i]) }
    invariant told.size == done and every i in 0..done {
      told[i].id == shelved[i].id and is_told_truly(old db, db, told[i])
    }

    invariant every id: Text {
      if db.outings.row(id) != (old db).outings.row(id)
          and db.outings.row(id)?.status == some(:proposed) {
        done > 0 and shelved[done - 1].outing.status is :proposed
      }
    }

    prove it.outing.status is :proposed or every id: Text {
      db.outings.row(id) == (old db).outings.row(id)
        or db.outings.row(id)?.status != some(:proposed)
    }

    told.push(Shelved { ..it, obstacle: bring_back(edit db, tx, it.id, it.outing) })
  }

  told
}

// Returns why it stays cancelled, if it does.
fn bring_back(edit db: State, tx: Tx, id: Str, outing: Outing) -> Text? {
  spec today = day_of(tx.now)
  proved require outing.status.is_open
  proved require db.outings.row(id) == some(Outing { ..outing, status: :cancelled })
  claim db.outings.differs_only_at((old db).outings, id)
  claim db.outings.row(id) == if result is none { some(outing) } else { (old db).outings.row(id) }
  claim if result is none { obstacles.may_work_later(old db, tx, outing) }
  claim if result is none and outing.status.is_booked { is_only_booking_for_day(db, id, outing) }
  claim if result is none and outing.status is :proposed { is_only_one_for_pair(db, id, outing) }
  claim if has_enough(old db, outing.plot_id, today)
      or (result is none and outing.status.is_booked) {
    has_enough(db, outing.plot_id, today)
  }

  claim every sender_id: Text {
    if has_few_unanswered(old db, sender_id, today)
        or (result is none and outing.status is :proposed and sender_id == outing.proposer_id) {
      has_few_unanswered(db, sender_id, today)
    }
  }

  if obstacles.to_coming_back(db, tx, id, outing) is some(reason) { return reason }
  db.outings.put(id, copy outing)
  proof stock.after_new_status(
    old db,
    db,
    id,
    Outing { ..outing, status: :cancelled },
    outing,
    today,
  )
  proof {
    if outing.status is :proposed
        and obstacles.others_waiting(old db, id, outing, today) returns waiting {
      all_outings.unanswered_are_among(db, outing.proposer_id, today, waiting + [id])
    }
  }

  none
}

fn record_returns(edit db: State, edit tx: Tx, told: [Shelved]) {
  claim only_recorded(old db, db, told)

  for it in told {
    invariant only_recorded(old db, db, told)

    if it.obstacle is none {
      history.record(edit db, edit tx, it.id, :brought_back(it.outing.status))
    }
  }
}

// The histories are as they were, except that those of the outings that are back have grown.
spec fn only_recorded(before: State, after: State, told: [Shelved]) -> Bool {
  every key: (Text, Text) {
    after.entries.row(key) == before.entries.row(key)
      or (before.entries.row(key) is none
        and after.entries.row(key)?.owner == key.0
        and any it in told { it.id == key.0 and it.obstacle is none })
  }
}
