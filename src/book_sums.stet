// What the wood book's totals should be: each saved report counts once, by its latest figures and
// at its own day's price. Only claims use this.
import time { Date }
import /share/wood { Price, Steres }
import ./book { BookLine, Total, is_within }
import ./rows/outing { Outing }
import ./rows/report { Report }
import ./state { State }

// One thing to add up: the Ster or the cents of one account or of all, between two days.
pub type Whose = everyone | only(resident_id: Text?)
pub type Unit = steres | cents
pub data Sum { first: Date?, last: Date?, whose: Whose, unit: Unit }

pub spec fn adds_up(db: State, first: Date?, last: Date?, whose: Whose, total: Total) -> Bool {
  total.steres == of_all(db, Sum { first, last, whose, unit: :steres })
    and total.amount.units == of_all(db, Sum { first, last, whose, unit: :cents })
}

pub spec fn of_all(db: State, sum: Sum) -> Int {
  db.outings.entries().sum(it => of_outing(db, sum, it.0, it.1))
}

pub spec fn of_id(db: State, sum: Sum, id: Str) -> Int {
  if db.outings.row(id) is some(outing) { of_outing(db, sum, id, outing) } else { 0 }
}

pub spec fn of_outing(db: State, sum: Sum, id: Str, outing: Outing) -> Int {
  db.voided_days_of(id).sum(it => of_day(sum, it.day, it.price, it.report))
    + of_day(sum, outing.day, outing.price, outing.report)
}

pub spec fn of_day(sum: Sum, day: Date, price: Price, report: Report?) -> Int {
  if not sum.covers(day) { return 0 }
  match report?.haul {
    some(:divided(taken)) => worth(
      sum.whose, sum.unit, taken.first.resident_id, taken.first.steres, price,
    ) + worth(sum.whose, sum.unit, taken.second.resident_id, taken.second.steres, price)
    some(:undivided(steres)) => worth(sum.whose, sum.unit, none, steres, price)
    none => 0
  }
}

pub spec fn of_line(sum: Sum, it: BookLine) -> Int {
  if sum.covers(it.day) {
    worth(sum.whose, sum.unit, it.resident_id, it.steres, it.price)
  } else {
    0
  }
}

spec fn Sum.covers(self, day: Date) -> Bool {
  (if @first is some(first) { first <= day }) and (if @last is some(last) { day <= last })
}

spec fn worth(whose: Whose, unit: Unit, resident_id: Text?, steres: Steres, price: Price) -> Int {
  if whose is :only(wanted) and wanted != resident_id { return 0 }
  if unit is :steres { steres } else { price.units * steres }
}

pub spec fn is_total_of(lines: [BookLine], total: Total) -> Bool {
  total.steres == lines.sum(it => Int(it.steres))
    and total.amount.units == lines.sum(it => it.amount.units)
}

pub spec fn are_sums(
  lines: [BookLine],
  first: Date?,
  last: Date?,
  whose: Whose,
  total: Total,
) -> Bool {
  total.steres == lines.sum(it => of_line(Sum { first, last, whose, unit: :steres }, it))
    and total.amount.units == lines.sum(it => of_line(Sum { first, last, whose, unit: :cents }, it))
}

pub proof fn own_lines_add_up(
  lines: [BookLine],
  first: Date?,
  last: Date?,
  id: Text?,
  total: Total,
) {
  require every it in lines {
    it.amount == it.price * it.steres and is_within(it.day, first, last)
  }

  require is_total_of(lines.filter(it => it.resident_id == id), total)
  claim are_sums(lines, first, last, :only(id), total)

  filter_sum(lines, it => it.resident_id == id, it => Int(it.steres))
  filter_sum(lines, it => it.resident_id == id, it => it.amount.units)
}
