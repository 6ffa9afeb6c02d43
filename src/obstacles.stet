// Why an outing can't go ahead, in words for the people who are planning it.
import time { Date }
import server/backend { Tx }
import ./access
import ./account { name_of }
import ./forest_time { day_of }
import ./matching
import ./rows/outing { Outing }
import ./rules/all_outings { is_only_booking_for_day, is_only_one_for_pair }
import ./state { State }
import ./stock { Stock, held_on, left_on }

// history.stet also limits how many a resident makes in a day.
pub const max_unanswered = 10

// `id` is the outing's own, so that it isn't taken to clash with itself.
pub fn find(db: State, id: Str, outing: Outing, today: Date) -> Text? {
  claim if result is none { db.is_workable(outing) and today <= outing.day }
  claim if result is none { is_only_booking_for_day(db, id, outing) }

  if outing.day < today { return "That day has already passed." }
  if not db.is_workable(outing) { return why_unworkable(db, outing) }
  clash(db, id, outing)
}

pub fn why_unworkable(db: State, outing: Outing) -> Text {
  plot = db.plot(outing.plot_id)
  if plot.is_closed { return "The plot has been closed." }
  if not plot.is_open_on(outing.day) { return "That's after the plot's last day." }

  (proposer, partner) = (db.resident(outing.proposer_id), db.resident(outing.partner_id))
  if proposer.is_excluded or partner.is_excluded {
    absent_id = if proposer.is_excluded { outing.proposer_id } else { outing.partner_id }
    return "{name_of(db, absent_id)} no longer takes part."
  }

  missing = matching.missing(plot.details.needs, proposer.kit(), partner.kit())
  "The pair lacks: {missing.map(item => item.label().lower_ascii()).join(", ")}."
}

fn clash(db: State, id: Str, outing: Outing) -> Text? {
  claim (result is none) == is_only_booking_for_day(db, id, outing)

  for person_id in [outing.proposer_id, outing.partner_id] {
    if db.outings.find(it => it.booked_person, (person_id, outing.day)) is some((other, _))
        and other != id {
      return "{name_of(db, person_id)} already has an outing that day."
    }
  }

  if db.outings.find(it => it.booked_plot, (outing.plot_id, outing.day)) is some((other, _))
      and other != id {
    return "Another pair has the plot that day."
  }

  none
}

// `find` goes by the residents' rows, which only copy what their accounts say.
pub fn to_taking_part(db: State, tx: Tx, outing: Outing) -> Text? {
  if not (access.may_take_part(tx, outing.proposer_id)
      and access.may_take_part(tx, outing.partner_id)) {
    return "One of the two no longer takes part."
  }

  if not (db.is_admitted(outing.proposer_id) and db.is_admitted(outing.partner_id)) {
    return "One of the two hasn't been admitted yet."
  }

  none
}

// Whether the pair has another open outing that day.
pub fn is_repeat(db: State, id: Str, proposal: Outing) -> Bool {
  claim result == not is_only_one_for_pair(db, id, proposal)

  db.outings_of(proposal.proposer_id).any((other_id, it) => {
    other_id != id
      and it.status.is_open
      and it.includes(proposal.partner_id)
      and it.day == proposal.day
  })
}

// The ids of the proposer's other proposals that can still be answered.
pub fn others_waiting(db: State, id: Str, proposal: Outing, today: Date) -> List<Text> {
  own = db.outings_of(proposal.proposer_id)
  own.keys().filter(other_id => {
    other_id != id
      and own.get(other_id) is some(it)
      and it.status is :proposed
      and it.proposer_id == proposal.proposer_id
      and today <= it.day
  })
}

// Why a cancelled outing can't stand again as it did, which is `outing`, now that its plot is open.
pub fn to_coming_back(db: State, tx: Tx, id: Str, outing: Outing) -> Text? {
  // Nothing else keeps it away.
  claim (result is none)
    == (may_work_later(db, tx, outing)
      and if outing.status.is_booked {
        is_only_booking_for_day(db, id, outing)
          and held_on(db, outing.plot_id, day_of(tx.now)) + stock.steres_in(outing.shares)
            <= left_on(db, outing.plot_id)
      } else {
        is_only_one_for_pair(db, id, outing)
          and others_waiting(db, id, outing, day_of(tx.now)).size < 10
      })

  today = day_of(tx.now)
  if outing.day < today { return "That day has already passed." }
  if outing.day == today { return "An outing for today doesn't come back." }
  if not db.is_workable(outing) { return why_unworkable(db, outing) }
  if to_taking_part(db, tx, outing) is some(reason) { return reason }

  if outing.status.is_booked {
    // It takes its day and its wood afresh, just as a proposal does when it's accepted.
    if clash(db, id, outing) is some(reason) { return reason }
    return to_confirming(db, Outing { ..outing, status: :proposed }, today)
  }

  // A proposal holds neither, and would have stood if others had taken them.
  if is_repeat(db, id, outing) { return "The two have another outing planned for that day." }
  if others_waiting(db, id, outing, today).size >= max_unanswered {
    return "{name_of(db, outing.proposer_id)} has {max_unanswered} other proposals waiting for an answer."
  }

  none
}

pub spec fn may_work_later(db: State, tx: Tx, outing: Outing) -> Bool {
  day_of(tx.now) < outing.day and db.is_workable(outing) and to_taking_part(db, tx, outing) is none
}

// Why there isn't the wood to propose this. It takes the place of any outing that's saved under
// `id`, so what that holds counts as free.
pub fn to_proposing(db: State, id: Str, proposal: Outing, today: Date) -> Text? {
  claim (result is none) == fits(db, id, proposal, today)

  more_than_free(proposal, stock_apart_from(db, id, proposal.plot_id, today))
}

// The plot's wood, as if the outing that's saved under `id`, if any, held none.
pub fn stock_apart_from(db: State, id: Str, plot_id: Str, today: Date) -> Stock {
  own = if db.outings.get(id) is some(saved) { stock.held_by(db, id, saved, today) } else { 0 }
  all = Stock(db, plot_id, today)
  Stock { ..all, held: all.held - own }
}

pub spec fn fits(db: State, id: Str, proposal: Outing, today: Date) -> Bool {
  stock.steres_in(proposal.shares) <= free_to_propose(db, id, proposal.plot_id, today)
}

pub spec fn free_to_propose(db: State, id: Str, plot_id: Str, today: Date) -> Int {
  own = if db.outings.row(id) is some(saved) {
    stock.promised_to(db.voided_days, id, saved, today)
  } else {
    0
  }

  max(0, left_on(db, plot_id) - held_on(db, plot_id, today) + own)
}

// Why there isn't the wood to accept this proposal, or to approve this agreement.
pub fn to_confirming(db: State, outing: Outing, today: Date) -> Text? {
  spec wanted = if outing.status is :proposed { stock.steres_in(outing.shares) } else { 0 }
  claim if outing.status is :proposed | :agreed {
    (result is none) == (held_on(db, outing.plot_id, today) + wanted <= left_on(db, outing.plot_id))
  }

  if outing.status is not :proposed | :agreed { return none }

  all = Stock(db, outing.plot_id, today)
  if outing.status is :proposed and more_than_free(outing, all) is some(reason) { return reason }
  if all.shortfall() > 0 {
    return "The plot is short of wood, so nothing on it can be agreed or approved."
  }

  none
}

fn more_than_free(proposal: Outing, available: Stock) -> Text? {
  wanted = stock.total_of(proposal.shares)
  if wanted <= available.free() { return none }
  "That's {wanted} Ster, and the plot has {available.free()} free."
}
