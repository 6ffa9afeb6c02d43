// The steps of an outing, from the first proposal to the report that both are back.
import calls { Seen }
import time { Date }
import server/backend { Tx, User }
import /share/stage { Step }
import /share/wood { Price, Split, Steres, price_text }
import ./access
import ./approved_days
import ./forest_time { day_of }
import ./history
import ./obstacles { max_unanswered }
import ./outings { Terms }
import ./reports
import ./rows/outing { Outing, Status }
import ./rows/report { Report }
import ./rows/resident { Reason }
import ./rules/about_outings { is_not_repeated, unanswered }
import ./rules/all_outings
import ./state { State }
import ./stock { has_enough }

// What one of the two proposes to the other.
pub data Offer { day: Date, own_share: Steres, other_share: Steres }

export mutation propose(
  user: User,
  edit db: State,
  edit tx: Tx,
  plot_id: Text,
  partner_id: Text,
  offer: Offer,
  seen_price: Seen<Price>,
) -> Text {
  if partner_id == tx.user_id { fail calls.invalid("Nobody works alone. Choose a partner.") }
  access.check_may_ask(db, user, partner_id)
  (price, shares) = (price_of(db, plot_id, seen_price), shares_in(offer, tx.user_id, partner_id))

  id = tx.new_id()
  outing = Outing { plot_id, day: offer.day, proposer_id: tx.user_id, partner_id, shares, price }
  if db.outings.has(id) { panic("an id is never used twice") }
  check_clear(db, tx, id, outing)
  save_proposal(edit db, tx, id, outing)
  history.record(edit db, edit tx, id, :offered(offer.day, shares, price))
  id
}

export mutation accept(edit db: State, edit tx: Tx, seen: Seen<Terms>) {
  (id, outing) = (seen.value.id, outing_for(db, tx, seen, :accept))
  check_clear(db, tx, id, outing)
  confirm(edit db, id, outing, :agreed, day_of(tx.now))
  history.record(edit db, edit tx, id, :agreed)
}

export mutation approve(edit db: State, edit tx: Tx, seen: Seen<Terms>) {
  (id, outing) = (seen.value.id, outing_for(db, tx, seen, :approve))
  check_clear(db, tx, id, outing)
  confirm(edit db, id, outing, :approved, day_of(tx.now))
  history.record(edit db, edit tx, id, :approved)
}

// Takes an outing one step on, if its plot has the wood.
fn confirm(edit db: State, id: Str, outing: Outing, status: Status, today: Date) {
  proved require db.outings.row(id) == some(outing) and today <= outing.day
  proved require (outing.status, status) is (:proposed, :agreed) | (:agreed, :approved)
  claim if succeeds { has_enough(db, outing.plot_id, today) }

  refuse_for(obstacles.to_confirming(db, outing, today))
  db.outings.put(id, Outing { ..outing, status })
  proof stock.after_new_status(old db, db, id, outing, Outing { ..outing, status }, today)
}

// Another day or other shares are a new proposal, so the other has to agree again, and the forester
// to approve again.
export mutation suggest(
  edit db: State,
  edit tx: Tx,
  seen: Seen<Terms>,
  offer: Offer,
  seen_price: Seen<Price>,
) {
  (id, outing) = (seen.value.id, outing_for(db, tx, seen, :suggest))
  partner_id = outing.other_than(tx.user_id)
  price = price_of(db, outing.plot_id, seen_price)
  shares = shares_in(offer, tx.user_id, partner_id)
  if offer.day == outing.day {
    if outing.shares?.is_same_as(shares) == true {
      fail calls.invalid("That's already the day, and those are the shares.")
    }

    if outing.stage(day_of(tx.now)) is :under_way | :overdue {
      fail calls.invalid("That day has come, so other shares need another day too.")
    }
  }

  moved = Outing {
    ..outing,
    day: offer.day,
    proposer_id: tx.user_id,
    partner_id,
    status: :proposed,
    shares,
    price,
  }

  check_clear(db, tx, id, moved)
  save_proposal(edit db, tx, id, moved)
  approved_days.keep_if_due(edit db, id, outing, day_of(tx.now), :moved)
  history.record_suggestion(edit db, edit tx, id, :offered(offer.day, shares, price), outing)
}

export mutation call_off(edit db: State, edit tx: Tx, seen: Seen<Terms>, reason: Reason) {
  (id, outing) = (seen.value.id, outing_for(db, tx, seen, :call_off))
  status: Status = match (access.part_in(outing, tx.user_id, tx.role), outing.status) {
    (some(:partner), :proposed) => :declined
    (some(:forester), :agreed) => :rejected
    else => :cancelled
  }

  db.outings.put(id, Outing { ..outing, status })
  approved_days.keep_if_due(edit db, id, outing, day_of(tx.now), :called_off)
  history.record(edit db, edit tx, id, :called_off(reason))
}

export mutation report_back(edit db: State, edit tx: Tx, seen: Seen<Terms>, taken: Split) {
  claim if succeeds {
    db.outings.row(seen.value.id)?.report?.haul == some(:divided(taken))
  }

  (id, outing) = (seen.value.id, outing_for(db, tx, seen, :report_back))
  report = Report { haul: reports.divide(outing, taken) }
  db.outings.put(id, Outing { ..outing, status: :done, report })
  history.record(edit db, edit tx, id, :reported(outing.day, taken))
}

fn price_of(db: State, plot_id: Str, seen: Seen<Price>) -> Price {
  price = access.plot(db, plot_id).details.price
  seen.check_unchanged(price, message: "The price has changed to {price_text(price)}.")
  price
}

fn shares_in(offer: Offer, proposer_id: Str, partner_id: Str) -> Split {
  shares = Split(proposer_id, offer.own_share, partner_id, offer.other_share)
  if shares.total() == 0 { fail calls.invalid("One share may be 0, but not both.") }
  shares
}

// Returns the outing, if it's still as the caller saw it and they may take this step.
fn outing_for(db: State, tx: Tx, seen: Seen<Terms>, step: Step) -> Outing {
  (outing, part) = access.outing(db, seen.value.id, tx.user_id, tx.role)
  seen.check_unchanged(Terms(db, seen.value.id, outing))
  if access.step_refusal(step, part, outing.stage(day_of(tx.now))) is some(reason) {
    fail calls.forbidden(reason)
  }

  outing
}

fn refuse_for(obstacle: Text?) {
  if obstacle is some(reason) { fail calls.invalid(reason) }
}

fn check_clear(db: State, tx: Tx, id: Str, outing: Outing) {
  refuse_for(obstacles.find(db, id, outing, day_of(tx.now)))
  refuse_for(obstacles.to_taking_part(db, tx, outing))
}

// Any outing that's saved under `id` doesn't count toward the limits, since this takes its place.
fn save_proposal(edit db: State, tx: Tx, id: Str, proposal: Outing) {
  claim if succeeds { obstacles.fits(old db, id, proposal, day_of(tx.now)) }
  claim if succeeds { is_not_repeated(db, id, proposal) }
  claim if succeeds and unanswered(db, proposal.proposer_id, day_of(tx.now)) returns ids {
    ids.size <= 10
  }

  today = day_of(tx.now)
  if obstacles.is_repeat(db, id, proposal) {
    fail calls.invalid("The two of you already have a proposal for that day.")
  }

  waiting = obstacles.others_waiting(db, id, proposal, today)
  if waiting.size >= max_unanswered {
    fail calls.invalid(
      "You have {max_unanswered} proposals waiting for an answer. Call one off first."
    )
  }

  refuse_for(obstacles.to_proposing(db, id, proposal, today))
  db.outings.put(id, copy proposal)
  proof all_outings.unanswered_are_among(db, proposal.proposer_id, today, waiting + [id])
}
