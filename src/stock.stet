// How much wood a plot has left, and how much of that its outings hold. Neither is saved, since an
// agreement lets go of its wood at midnight, when nothing changes in the store.
import time { Date }
import /share/wood { Split }
import ./rows/outing { Outing }
import ./rows/report { Report }
import ./state { State }

pub data Stock { left: Int, held: Int }

pub fn Stock.new(db: State, plot_id: Str, today: Date) -> Stock {
  plot = db.plots.get(plot_id) else panic("a plot is never removed")
  outings = db.outings.all_with_key(it => it.plot, plot_id).to_list()
  taken = outings.sum(((id, outing)) => taken_by(db, id, outing))
  Stock {
    left: max(0, plot.details.steres - taken),  // The listed amount is an estimate.
    held: outings.sum(((id, outing)) => held_by(db, id, outing, today)),
  }
}

pub fn Stock.free(self) -> Int { max(0, @left - @held) }
pub fn Stock.shortfall(self) -> Int { max(0, @held - @left) }

pub fn held_by(db: State, id: Str, outing: Outing, today: Date) -> Int {
  is_holding = outing.stage(today) is :agreed | :approved | :under_way | :overdue
  own = if is_holding { total_of(outing.shares) } else { 0 }
  own + db.voided_days_of(id).sum(it => if it.report is none { total_of(it.shares) } else { 0 })
}

fn taken_by(db: State, id: Str, outing: Outing) -> Int {
  hauled_in(outing.report) + db.voided_days_of(id).sum(it => hauled_in(it.report))
}

pub fn total_of(shares: Split?) -> Int { shares?.total() else 0 }
fn hauled_in(report: Report?) -> Int { report?.haul.total() else 0 }
