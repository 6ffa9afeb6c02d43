// The steps of an outing, from the first proposal to the report that both are back.
import calls { Seen }
import time { Date }
import server/backend { Tx, User }
import /share/stage { Step }
import /share/wood { Steres }
import ./access
import ./forest_rules { is_not_repeated, unanswered }
import ./forest_time { day_of }
import ./history
import ./obstacles
import ./outings { Terms }
import ./reports
import ./rows/outing { Outing, Status }
import ./rows/resident { Reason }
import ./state { State }

// history.stet also limits how many a resident makes in a day.
const max_unanswered = 10

export mutation propose(
  user: User,
  edit db: State,
  edit tx: Tx,
  plot_id: Text,
  partner_id: Text,
  day: Date,
) -> Text {
  if partner_id == tx.user_id { fail calls.invalid("Nobody works alone. Choose a partner.") }
  access.check_may_ask(db, user, partner_id)
  _ = access.plot(db, plot_id)

  (id, outing) = (tx.new_id(), Outing { plot_id, day, proposer_id: tx.user_id, partner_id })
  if db.outings.has(id) { panic("an id is never used twice") }
  check_clear(db, tx, id, outing)
  save_proposal(edit db, tx, id, outing)
  history.record(edit db, edit tx, id, :proposed(day))
  id
}

export mutation accept(edit db: State, edit tx: Tx, seen: Seen<Terms>) {
  (id, outing) = (seen.value.id, outing_for(db, tx, seen, :accept))
  check_clear(db, tx, id, outing)
  db.outings.put(id, Outing { ..outing, status: :agreed })
  history.record(edit db, edit tx, id, :agreed)
}

export mutation approve(edit db: State, edit tx: Tx, seen: Seen<Terms>) {
  (id, outing) = (seen.value.id, outing_for(db, tx, seen, :approve))
  check_clear(db, tx, id, outing)
  db.outings.put(id, Outing { ..outing, status: :approved })
  history.record(edit db, edit tx, id, :approved)
}

// A new day is a new proposal, so the other has to agree again, and the forester to approve again.
export mutation change_day(edit db: State, edit tx: Tx, seen: Seen<Terms>, day: Date) {
  (id, outing) = (seen.value.id, outing_for(db, tx, seen, :change_day))
  if day == outing.day { fail calls.invalid("That's already the day.") }

  moved = Outing {
    ..outing,
    day,
    proposer_id: tx.user_id,
    partner_id: outing.other_than(tx.user_id),
    status: :proposed,
  }

  check_clear(db, tx, id, moved)
  save_proposal(edit db, tx, id, moved)
  reports.keep_if_due(edit db, id, outing, day_of(tx.now), :moved)
  was_planned = outing.status.is_booked and outing.is_coming(day_of(tx.now))
  dropped_day: Date? = if was_planned { outing.day } else { none }
  history.record(edit db, edit tx, id, :proposed(day), dropped_day: dropped_day)
}

export mutation call_off(edit db: State, edit tx: Tx, seen: Seen<Terms>, reason: Reason) {
  (id, outing) = (seen.value.id, outing_for(db, tx, seen, :call_off))
  status: Status = match (access.part_in(outing, tx.user_id, tx.role), outing.status) {
    (some(:partner), :proposed) => :declined
    (some(:forester), :agreed) => :rejected
    else => :cancelled
  }

  db.outings.put(id, Outing { ..outing, status })
  reports.keep_if_due(edit db, id, outing, day_of(tx.now), :called_off)
  history.record(edit db, edit tx, id, :called_off(reason))
}

export mutation report_back(edit db: State, edit tx: Tx, seen: Seen<Terms>, hauled: Steres) {
  claim if succeeds { db.outings.row(seen.value.id)?.hauled == hauled }

  (id, outing) = (seen.value.id, outing_for(db, tx, seen, :report_back))
  db.outings.put(id, Outing { ..outing, status: :done, hauled })
  history.record(edit db, edit tx, id, :returned(hauled))
}

// Returns the outing, if it's still as the caller saw it and they may take this step.
fn outing_for(db: State, tx: Tx, seen: Seen<Terms>, step: Step) -> Outing {
  (outing, part) = access.outing(db, seen.value.id, tx.user_id, tx.role)
  seen.check_unchanged(Terms(db, seen.value.id, outing))
  if access.step_refusal(step, part, outing.stage(day_of(tx.now))) is some(reason) {
    fail calls.forbidden(reason)
  }

  outing
}

fn check_clear(db: State, tx: Tx, id: Str, outing: Outing) {
  if obstacles.find(db, id, outing, day_of(tx.now)) is some(obstacle) {
    fail calls.invalid(obstacle)
  }

  // `obstacles` goes by the residents' rows, which only copy what their accounts say.
  if not (access.may_take_part(tx, outing.proposer_id)
      and access.may_take_part(tx, outing.partner_id)) {
    fail calls.invalid("One of the two no longer takes part.")
  }

  if not (db.is_admitted(outing.proposer_id) and db.is_admitted(outing.partner_id)) {
    fail calls.invalid("One of the two hasn't been admitted yet.")
  }
}

// Any outing that's saved under `id` doesn't count toward the limits, since this takes its place.
fn save_proposal(edit db: State, tx: Tx, id: Str, proposal: Outing) {
  claim if succeeds { is_not_repeated(db, id, proposal) }
  claim if succeeds and unanswered(db, proposal.proposer_id, day_of(tx.now)) returns ids {
    ids.size <= 10
  }

  (own, today) = (db.outings_of(proposal.proposer_id), day_of(tx.now))
  is_repeat = own.any((other_id, it) => {
    other_id != id
      and it.status.is_open
      and it.includes(proposal.partner_id)
      and it.day == proposal.day
  })

  if is_repeat {
    fail calls.invalid("The two of you already have a proposal for that day.")
  }

  waiting = own.keys().filter(other_id => {
    other_id != id
      and own.get(other_id) is some(it)
      and it.status is :proposed
      and it.proposer_id == proposal.proposer_id
      and today <= it.day
  })

  if waiting.size >= max_unanswered {
    fail calls.invalid(
      "You have {max_unanswered} proposals waiting for an answer. Call one off first."
    )
  }

  db.outings.put(id, copy proposal)
  proof forest_rules.unanswered_are_among(db, proposal.proposer_id, today, waiting + [id])
}
