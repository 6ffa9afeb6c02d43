// How much wood a plot has left, and how much of that its outings hold. Neither is saved, since an
// agreement lets go of its wood at midnight, when nothing changes in the store.
import time { Date }
import server/store
import /share/wood { Split }
import ./rows/outing { Outing }
import ./rows/report { Report }
import ./rows/voided_day { VoidedDay }
import ./state { State }

pub data Stock { left: Int, held: Int }

pub fn Stock.new(db: State, plot_id: Str, today: Date) -> Stock {
  claim result.left == left_on(db, plot_id) and result.held == held_on(db, plot_id, today)

  plot = db.plot(plot_id)
  outings = db.outings.all_with_key(it => it.plot, plot_id).to_list()
  taken = outings.sum(it => taken_by(db, it.0, it.1))
  held = outings.sum(it => held_by(db, it.0, it.1, today))
  proof index_misses_nothing(db, plot_id, today, outings)
  prove taken == outings.sum(it => reported_for(db.voided_days, it.0, it.1))
  prove held == outings.sum(it => promised_to(db.voided_days, it.0, it.1, today))
  Stock { left: max(0, plot.details.steres - taken), held }  // The listed amount is an estimate.
}

pub fn Stock.free(self) -> Int { max(0, @left - @held) }
pub fn Stock.shortfall(self) -> Int { max(0, @held - @left) }

pub fn held_by(db: State, id: Str, outing: Outing, today: Date) -> Int {
  claim result == promised_to(db.voided_days, id, outing, today)

  is_holding = outing.stage(today) is :agreed | :approved | :under_way | :overdue
  own = if is_holding { total_of(outing.shares) } else { 0 }
  own + db.voided_days_of(id).sum(it => if it.report is none { total_of(it.shares) } else { 0 })
}

fn taken_by(db: State, id: Str, outing: Outing) -> Int {
  claim result == reported_for(db.voided_days, id, outing)

  hauled_in(outing.report) + db.voided_days_of(id).sum(it => hauled_in(it.report))
}

pub fn total_of(shares: Split?) -> Int { shares?.total() else 0 }
fn hauled_in(report: Report?) -> Int { report?.haul.total() else 0 }

// ## What those should be
// These go over all the outings, with no index, and share no arithmetic with the code.

pub type VoidedDays = store.Table<Text, List<VoidedDay>>

pub spec fn has_enough(db: State, plot_id: Str, today: Date) -> Bool {
  held_on(db, plot_id, today) <= left_on(db, plot_id)
}

pub spec fn left_on(db: State, plot_id: Str) -> Int {
  max(0, (db.plots.row(plot_id)?.details.steres else 0) - taken_from(db, plot_id))
}

spec fn taken_from(db: State, plot_id: Str) -> Int {
  db.outings.entries()
    .sum(it => if it.1.plot_id == plot_id { reported_for(db.voided_days, it.0, it.1) } else { 0 })
}

pub spec fn held_on(db: State, plot_id: Str, today: Date) -> Int {
  db.outings.entries().sum(it => if it.1.plot_id == plot_id {
    promised_to(db.voided_days, it.0, it.1, today)
  } else {
    0
  })
}

pub spec fn promised_to(voided: VoidedDays, id: Str, outing: Outing, today: Date) -> Int {
  stands = outing.status is :approved or (outing.status is :agreed and today <= outing.day)
  (if stands { steres_in(outing.shares) } else { 0 })
    + (voided.row(id) else []).sum(it => if it.report is none { steres_in(it.shares) } else { 0 })
}

spec fn reported_for(voided: VoidedDays, id: Str, outing: Outing) -> Int {
  figure(outing.report) + (voided.row(id) else []).sum(it => figure(it.report))
}

spec fn figure(report: Report?) -> Int {
  match report?.haul {
    some(:divided(taken)) => taken.first.steres + taken.second.steres
    some(:undivided(steres)) => steres
    none => 0
  }
}

pub spec fn steres_in(shares: Split?) -> Int {
  if shares is some(split) { split.first.steres + split.second.steres } else { 0 }
}

proof fn index_misses_nothing(db: State, plot_id: Str, today: Date, found: [(Text, Outing)]) {
  require found.all_distinct(it => it.0)
  require every it in found { db.outings.entries().has(it) and it.1.plot_id == plot_id }
  require every it in db.outings.entries() { found.has(it) or it.1.plot_id != plot_id }
  claim taken_from(db, plot_id) == found.sum(it => reported_for(db.voided_days, it.0, it.1))
  claim held_on(db, plot_id, today)
    == found.sum(it => promised_to(db.voided_days, it.0, it.1, today))

  sum_over_part(found, db.outings.entries(), it => if it.1.plot_id == plot_id {
    reported_for(db.voided_days, it.0, it.1)
  } else {
    0
  })

  sum_over_part(found, db.outings.entries(), it => if it.1.plot_id == plot_id {
    promised_to(db.voided_days, it.0, it.1, today)
  } else {
    0
  })
}

// A new status for one outing moves what's held by the change in its own part, and nothing else.
pub proof fn after_new_status(
  before: State,
  after: State,
  id: Str,
  was: Outing,
  now: Outing,
  today: Date,
) {
  require before.outings.row(id) == some(was) and after.outings.row(id) == some(now)
  require now == Outing { ..was, status: now.status }
  require after.outings.differs_only_at(before.outings, id)
  require identical(after.voided_days, before.voided_days) and identical(after.plots, before.plots)
  claim left_on(after, was.plot_id) == left_on(before, was.plot_id)
  claim held_on(after, was.plot_id, today) - promised_to(before.voided_days, id, now, today)
    == held_on(before, was.plot_id, today) - promised_to(before.voided_days, id, was, today)

  (earlier, later) = (before.outings.entries(), after.outings.entries())
  sum_after_put(earlier, later, (id, was), (id, now), it => if it.1.plot_id == was.plot_id {
    reported_for(before.voided_days, it.0, it.1)
  } else {
    0
  })

  sum_after_put(earlier, later, (id, was), (id, now), it => if it.1.plot_id == was.plot_id {
    promised_to(before.voided_days, it.0, it.1, today)
  } else {
    0
  })
}

type Row = (Text, Outing)

proof fn sum_after_put(earlier: [Row], later: [Row], was: Row, now: Row, f: fn(Row) -> Int) {
  require earlier.all_distinct(it => it.0), later.all_distinct(it => it.0)
  require earlier.has(was), later.has(now), was.0 == now.0
  require every it in earlier { it.0 == was.0 or later.has(it) }
  require every it in later { it.0 == was.0 or earlier.has(it) }
  claim later.sum(f) - f(now) == earlier.sum(f) - f(was)

  if earlier.find(was) is some(i) and later.find(now) is some(j) {
    sum_over_part(earlier.without(i), later.without(j), f)
    sum_without(earlier, i, f)
    sum_without(later, j, f)
  }
}

// Rows that add nothing can be left out of a sum.
pub proof fn sum_over_part(
  part: [(Text, Outing)],
  whole: [(Text, Outing)],
  f: fn((Text, Outing)) -> Int,
) {
  require part.all_distinct(it => it.0), whole.all_distinct(it => it.0)
  require every it in part { whole.has(it) }
  require every it in whole { part.has(it) or f(it) == 0 }
  claim part.sum(f) == whole.sum(f)

  if part.size > 0 and whole.find(part[0]) is some(at) {
    sum_over_part(part[1..], whole.without(at), f)
    sum_without(whole, at, f)
  }
}
