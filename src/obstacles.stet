// Why an outing can't go ahead, in words for the people who are planning it.
import time { Date }
import ./account { name_of }
import ./forest_rules { is_free }
import ./matching
import ./rows/outing { Outing }
import ./state { State }
import ./stock { Stock, held_on, left_on }

// `id` is the outing's own, so that it isn't taken to clash with itself.
pub fn find(db: State, id: Str, outing: Outing, today: Date) -> Text? {
  claim if result is none { db.is_workable(outing) and today <= outing.day }
  claim if result is none { is_free(db, id, outing) }

  if outing.day < today { return "That day has already passed." }
  if not db.is_workable(outing) { return why_unworkable(db, outing) }
  clash(db, id, outing)
}

pub fn why_unworkable(db: State, outing: Outing) -> Text {
  plot = db.plots.get(outing.plot_id) else panic("a plot is never removed")
  if plot.is_closed { return "The plot has been closed." }
  if not plot.is_open_on(outing.day) { return "That's after the plot's last day." }

  (proposer, partner) = (db.resident(outing.proposer_id), db.resident(outing.partner_id))
  if proposer.is_excluded or partner.is_excluded {
    absent_id = if proposer.is_excluded { outing.proposer_id } else { outing.partner_id }
    return "{name_of(db, absent_id)} no longer takes part."
  }

  missing = matching.missing(plot.details.needs, proposer.kit(), partner.kit())
  "The pair lacks: {missing.map(item => item.label().lower_ascii()).join(", ")}."
}

fn clash(db: State, id: Str, outing: Outing) -> Text? {
  claim (result is none) == is_free(db, id, outing)

  for person_id in [outing.proposer_id, outing.partner_id] {
    if db.outings.find(it => it.booked_person, (person_id, outing.day)) is some((other, _))
        and other != id {
      return "{name_of(db, person_id)} already has an outing that day."
    }
  }

  if db.outings.find(it => it.booked_plot, (outing.plot_id, outing.day)) is some((other, _))
      and other != id {
    return "Another pair has the plot that day."
  }

  none
}

// Why there isn't the wood to propose this. It takes the place of any outing that's saved under
// `id`, so what that holds counts as free.
pub fn to_proposing(db: State, id: Str, proposal: Outing, today: Date) -> Text? {
  claim (result is none) == fits(db, id, proposal, today)

  more_than_free(proposal, stock_apart_from(db, id, proposal.plot_id, today))
}

// The plot's wood, as if the outing that's saved under `id`, if any, held none.
pub fn stock_apart_from(db: State, id: Str, plot_id: Str, today: Date) -> Stock {
  own = if db.outings.get(id) is some(saved) { stock.held_by(db, id, saved, today) } else { 0 }
  all = Stock(db, plot_id, today)
  Stock { ..all, held: all.held - own }
}

pub spec fn fits(db: State, id: Str, proposal: Outing, today: Date) -> Bool {
  stock.both(proposal.shares) <= free_to_propose(db, id, proposal.plot_id, today)
}

pub spec fn free_to_propose(db: State, id: Str, plot_id: Str, today: Date) -> Int {
  own = if db.outings.row(id) is some(saved) {
    stock.promised_to(db.voided_days, id, saved, today)
  } else {
    0
  }

  max(0, left_on(db, plot_id) - held_on(db, plot_id, today) + own)
}

// Why there isn't the wood to accept this proposal, or to approve this agreement.
pub fn to_confirming(db: State, outing: Outing, today: Date) -> Text? {
  spec wanted = if outing.status is :proposed { stock.both(outing.shares) } else { 0 }
  claim if outing.status is :proposed | :agreed {
    (result is none) == (held_on(db, outing.plot_id, today) + wanted <= left_on(db, outing.plot_id))
  }

  if outing.status is not :proposed | :agreed { return none }

  all = Stock(db, outing.plot_id, today)
  if outing.status is :proposed and more_than_free(outing, all) is some(reason) { return reason }
  if all.shortfall() > 0 {
    return "The plot is short of wood, so nothing on it can be agreed or approved."
  }

  none
}

fn more_than_free(proposal: Outing, available: Stock) -> Text? {
  wanted = stock.total_of(proposal.shares)
  if wanted <= available.free() { return none }
  "That's {wanted} Ster, and the plot has {available.free()} free."
}
