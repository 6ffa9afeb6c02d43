// The rules about proposing, agreeing and approving, in the order of `State.rules`.
import time { Date }
import server/saved_state { Tx }
import ../forest_time { day_of }
import ../rows/outing { Outing }
import ../state { State }
import ../stock { Stock, has_enough }
import ./all_outings { has_few_unanswered, is_only_booking_for_day, is_only_one_for_pair }
import ./terms { is_between_pair, is_brought_back, is_by_forester, is_corrected, is_resident }

// ## Who takes each step

pub fn nobody_is_alone(before: State, after: State) -> Bool {
  after.outings.all_new_values(
    before.outings,
    it => (it.proposer_id, it.partner_id),
    ids => ids.0 != ids.1,
  )
}

pub fn outings_are_own(before: State, after: State, tx: Tx) -> Bool {
  after.outings.all_changes(before.outings, (id, was, row) => {
    later = row else return false
    earlier = was else return later.status is :proposed
    (earlier.status.is_open or is_corrected(was, later) or is_brought_back(before, after, id))
      and (is_by_forester(tx) or earlier.includes(tx.user_id))
      and later.plot_id == earlier.plot_id
      and later.includes(earlier.proposer_id)
      and later.includes(earlier.partner_id)
  })
}

pub fn both_consent(before: State, after: State, tx: Tx) -> Bool {
  after.outings.all_changes(before.outings, (id, was, row) => {
    outing = row else return true
    is_brought_back(before, after, id) or match outing.status {
      :proposed => tx.user_id == outing.proposer_id
      :agreed => tx.user_id == outing.partner_id and was == Outing { ..outing, status: :proposed }
      else => true
    }
  })
}

pub fn proposals_set_terms(before: State, after: State) -> Bool {
  after.outings.all_changes(before.outings, (id, was, row) => {
    outing = row else return true
    if outing.status is not :proposed or is_brought_back(before, after, id) {
      return was is some(earlier)
        and earlier.shares == outing.shares
        and earlier.price == outing.price
    }

    outing.shares is some(shares)
      and is_between_pair(outing, shares)
      and (shares.first.steres > 0 or shares.second.steres > 0)
      and after.plots.get(outing.plot_id)?.details.price == outing.price
  })
}

pub fn forester_approves(before: State, after: State, tx: Tx) -> Bool {
  after.outings.all_changes(before.outings, (id, was, row) => {
    outing = row else return true
    may_approve = is_by_forester(tx) and not outing.includes(tx.user_id)
    match outing.status {
      :approved => (may_approve and was == Outing { ..outing, status: :agreed })
        or is_brought_back(before, after, id)
      :done => is_corrected(was, outing)
        or (was is some(earlier) and earlier.status is :approved and earlier.day == outing.day)
      else => true
    }
  })
}

// ## Which outings can go ahead

pub fn only_residents_go_ahead(before: State, after: State, tx: Tx) -> Bool {
  after.outings.all_changes(before.outings, (_, _, row) => {
    outing = row else return true
    not outing.status.is_open
      or (is_resident(tx, outing.proposer_id) and is_resident(tx, outing.partner_id))
  })
}

pub fn only_workable_go_ahead(before: State, after: State, tx: Tx) -> Bool {
  after.outings.all_changes(before.outings, (_, _, row) => {
    outing = row else return true
    not outing.status.is_open or (after.is_workable(outing) and day_of(tx.now) <= outing.day)
  })
}

pub fn only_workable_stand(before: State, after: State, tx: Tx) -> Bool {
  after.residents.all_changes(
    before.residents,
    (id, _, _) => all_can_stand(after, tx, after.outings_of(id)),
  )
    and after.plots.all_changes(
      before.plots,
      (id, was, _) => was is none or all_can_stand(after, tx, after.outings_on(id)),
    )
}

pub fn all_can_stand(db: State, tx: Tx, outings: Map<Text, Outing>) -> Bool {
  outings.all((_, outing) => not outing.is_coming(day_of(tx.now)) or db.is_workable(outing))
}

// An outing that already held its day isn't looked at again.
pub fn bookings_are_apart(before: State, after: State) -> Bool {
  after.outings.all_changes(before.outings, (id, was, row) => {
    outing = row else return true
    not outing.status.is_booked
      or (was is some(earlier)
        and earlier.status.is_booked
        and Outing { ..earlier, status: outing.status, report: outing.report } == outing)
      or has_day_to_itself(after, id, outing)
  })
}

fn has_day_to_itself(db: State, id: Str, outing: Outing) -> Bool {
  claim result == is_only_booking_for_day(db, id, outing)

  has_no_rival(db.outings_of(outing.proposer_id), id, outing.day)
    and has_no_rival(db.outings_of(outing.partner_id), id, outing.day)
    and has_no_rival(db.outings_on(outing.plot_id), id, outing.day)
}

fn has_no_rival(others: Map<Text, Outing>, id: Str, day: Date) -> Bool {
  others.all((other_id, other) => other_id == id or not other.status.is_booked or other.day != day)
}

pub fn no_wood_is_promised_twice(before: State, after: State, tx: Tx) -> Bool {
  after.outings.all_changes(before.outings, (_, _, row) => {
    outing = row else return true
    outing.status is not :agreed | :approved or is_not_short(after, outing.plot_id, day_of(tx.now))
  })
}

fn is_not_short(db: State, plot_id: Str, today: Date) -> Bool {
  claim result == has_enough(db, plot_id, today)

  Stock(db, plot_id, today).shortfall() == 0
}

// ## Limits on proposals

pub fn proposals_are_not_repeated(before: State, after: State) -> Bool {
  after.outings.all_changes(before.outings, (id, _, row) => {
    proposal = row else return true
    proposal.status is not :proposed or is_not_repeated(after, id, proposal)
  })
}

pub fn is_not_repeated(db: State, id: Str, proposal: Outing) -> Bool {
  claim result == is_only_one_for_pair(db, id, proposal)

  db.outings_of(proposal.proposer_id).all((other_id, other) => {
    other_id == id
      or not other.status.is_open
      or other.day != proposal.day
      or not other.includes(proposal.partner_id)
  })
}

pub fn proposals_are_few(before: State, after: State, tx: Tx) -> Bool {
  after.outings.all_changes(before.outings, (_, _, row) => {
    proposal = row else return true
    proposal.status is not :proposed
      or unanswered(after, proposal.proposer_id, day_of(tx.now)).size <= 10
  })
}

// The ids of someone's proposals that can still be answered.
pub fn unanswered(db: State, sender_id: Str, today: Date) -> List<Text> {
  claim result.all_distinct(id => id)
  claim every id: Text { result.has(id) == is_unanswered(db, id, sender_id, today) }
  claim if has_few_unanswered(db, sender_id, today) { result.size <= 10 }

  db.outings
    .all_with_key(it => it.person, sender_id)
    .keys()
    .filter(id => is_unanswered(db, id, sender_id, today))
}

pub fn is_unanswered(db: State, id: Str, sender_id: Str, today: Date) -> Bool {
  db.outings.get(id) is some(it)
    and it.status is :proposed
    and it.proposer_id == sender_id
    and today <= it.day
}
