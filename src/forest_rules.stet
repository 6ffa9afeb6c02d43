// What each of the rules in `State.rules` means. Each looks only at the rows that a change touched.
// The mutations make their own checks and name these only in claims, so that one slip can't change
// both.
import time { Date }
import server/saved_state { Tx }
import /share/wood { Split }
import ./forest_time { day_of }
import ./roles { Role }
import ./rows/outing { Outing }
import ./rows/report { Report }
import ./rows/voided_day { VoidedDay }
import ./state { State }
import ./stock { Stock, has_enough }

fn is_by_forester(tx: Tx) -> Bool { tx.role >= Role.forester.rank() }

// They have an account that's neither disabled nor a forester's.
fn is_resident(tx: Tx, id: Str) -> Bool {
  tx.members.get(id) is some(account)
    and not account.disabled
    and account.role < Role.forester.rank()
}

// ## Admission
// Every account is saved with a name, so a new name is a new account.

pub fn joiners_wait(before: State, after: State, tx: Tx) -> Bool {
  is_by_forester(tx) or after.names.all_changes(before.names, (id, was, _) => {
    was is not none or not after.is_admitted(id)
  })
}

pub fn forester_admits(before: State, after: State, tx: Tx) -> Bool {
  after.waiting.all_changes(before.waiting, (id, _, row) => {
    if row is none { is_by_forester(tx) } else { id == tx.user_id and not before.names.has(id) }
  })
}

pub fn only_admitted_take_part(before: State, after: State) -> Bool {
  after.outings.all_changes(before.outings, (_, _, row) => {
    outing = row else return true
    not outing.status.is_open
      or (after.is_admitted(outing.proposer_id) and after.is_admitted(outing.partner_id))
  })
    and after.residents.all_changes(before.residents, (id, _, _) => {
      after.is_admitted(id)
        or after.resident(id).verified.all(course => before.resident(id).verified.has(course))
    })
}

// ## People and plots

pub fn forester_sets_names(before: State, after: State, tx: Tx) -> Bool {
  is_by_forester(tx)
    or after.names.all_changes(
      before.names,
      (id, _, _) => id == tx.user_id and not after.is_admitted(id),
    )
}

pub fn phones_are_own(before: State, after: State, tx: Tx) -> Bool {
  after.phones.all_changes(before.phones, (id, _, _) => id == tx.user_id)
}

pub fn certificates_are_own(before: State, after: State, tx: Tx) -> Bool {
  is_by_forester(tx)
    or after.certificates.all_changes(before.certificates, (key, _, _) => key.0 == tx.user_id)
}

// Its owner decides who may read such a row, and its key where it's shown.
pub fn owners_match_keys(before: State, after: State) -> Bool {
  after.phones.all_changes(before.phones, (id, _, row) => row is none or row?.owner == id)
    and after.waiting.all_changes(before.waiting, (id, _, row) => row is none or row?.owner == id)
    and after.certificates.all_changes(
      before.certificates,
      (key, _, row) => row is none or row?.owner == key.0,
    )
    and after.entries.all_changes(
      before.entries,
      (key, _, row) => row is none or row?.owner == key.0,
    )
}

pub fn profiles_are_own(before: State, after: State, tx: Tx) -> Bool {
  after.residents.all_changes(before.residents, (id, _, _) => {
    id == tx.user_id or after.resident(id).profile == before.resident(id).profile
  })
}

pub fn forester_verifies(before: State, after: State, tx: Tx) -> Bool {
  after.residents.all_changes(before.residents, (id, _, _) => {
    (is_by_forester(tx) and id != tx.user_id)
      or after.resident(id).verified == before.resident(id).verified
  })
}

pub fn newcomers_stay_unlisted(before: State, after: State, tx: Tx) -> Bool {
  after.residents.all_changes(before.residents, (id, _, _) => {
    (was, now) = (before.resident(id), after.resident(id))
    now.is_new or not was.is_new or id == tx.user_id or not now.verified.is_empty()
  })
}

pub fn forester_excludes(before: State, after: State, tx: Tx) -> Bool {
  after.residents.all_changes(before.residents, (id, _, _) => {
    is_by_forester(tx) or after.resident(id).is_excluded == before.resident(id).is_excluded
  })
}

pub fn matches_account(db: State, tx: Tx, id: Str) -> Bool {
  db.resident(id).is_excluded == not is_resident(tx, id)
}

pub fn exclusions_follow_accounts(before: State, after: State, tx: Tx) -> Bool {
  after.residents.all_changes(before.residents, (id, _, _) => {
    after.resident(id).is_excluded == before.resident(id).is_excluded
      or matches_account(after, tx, id)
  })
}

pub fn forester_lists_plots(before: State, after: State, tx: Tx) -> Bool {
  after.plots.all_changes(before.plots, (_, _, row) => is_by_forester(tx) and row is not none)
}

// ## Outings

pub fn nobody_is_alone(before: State, after: State) -> Bool {
  after.outings.all_new_values(
    before.outings,
    it => (it.proposer_id, it.partner_id),
    ids => ids.0 != ids.1,
  )
}

pub fn only_residents_go_ahead(before: State, after: State, tx: Tx) -> Bool {
  after.outings.all_changes(before.outings, (_, _, row) => {
    outing = row else return true
    not outing.status.is_open
      or (is_resident(tx, outing.proposer_id) and is_resident(tx, outing.partner_id))
  })
}

pub fn both_consent(before: State, after: State, tx: Tx) -> Bool {
  after.outings.all_changes(before.outings, (id, was, row) => {
    outing = row else return true
    is_brought_back(before, after, id) or match outing.status {
      :proposed => tx.user_id == outing.proposer_id
      :agreed => tx.user_id == outing.partner_id and was == Outing { ..outing, status: :proposed }
      else => true
    }
  })
}

pub fn forester_approves(before: State, after: State, tx: Tx) -> Bool {
  after.outings.all_changes(before.outings, (id, was, row) => {
    outing = row else return true
    may_approve = is_by_forester(tx) and not outing.includes(tx.user_id)
    match outing.status {
      :approved => (may_approve and was == Outing { ..outing, status: :agreed })
        or is_brought_back(before, after, id)
      :done => is_corrected(was, outing)
        or (was is some(earlier) and earlier.status is :approved and earlier.day == outing.day)
      else => true
    }
  })
}

pub fn proposals_set_terms(before: State, after: State) -> Bool {
  after.outings.all_changes(before.outings, (id, was, row) => {
    outing = row else return true
    if outing.status is not :proposed or is_brought_back(before, after, id) {
      return was is some(earlier)
        and earlier.shares == outing.shares
        and earlier.price == outing.price
    }

    outing.shares is some(shares)
      and is_between_pair(outing, shares)
      and (shares.first.steres > 0 or shares.second.steres > 0)
      and after.plots.get(outing.plot_id)?.details.price == outing.price
  })
}

fn is_between_pair(outing: Outing, split: Split) -> Bool {
  ids = (copy split.first.resident_id, copy split.second.resident_id)
  ids == (outing.proposer_id, outing.partner_id) or ids == (outing.partner_id, outing.proposer_id)
}

pub fn only_workable_go_ahead(before: State, after: State, tx: Tx) -> Bool {
  after.outings.all_changes(before.outings, (_, _, row) => {
    outing = row else return true
    not outing.status.is_open or (after.is_workable(outing) and day_of(tx.now) <= outing.day)
  })
}

pub fn only_workable_stand(before: State, after: State, tx: Tx) -> Bool {
  after.residents.all_changes(
    before.residents,
    (id, _, _) => all_can_stand(after, tx, after.outings_of(id)),
  )
    and after.plots.all_changes(
      before.plots,
      (id, was, _) => was is none or all_can_stand(after, tx, after.outings_on(id)),
    )
}

pub fn all_can_stand(db: State, tx: Tx, outings: Map<Text, Outing>) -> Bool {
  outings.all((_, outing) => not outing.is_coming(day_of(tx.now)) or db.is_workable(outing))
}

// What those two rules are for, said of all the outings and with no index. A later day leaves fewer
// of them to come, so this stays true between changes.
pub spec fn all_coming_are_workable(db: State, today: Date) -> Bool {
  every id: Text {
    if db.outings.row(id) is some(outing)
        and outing.status is :proposed | :agreed | :approved
        and today <= outing.day {
      db.is_workable(outing)
    }
  }
}

// An outing that already held its day isn't looked at again.
pub fn bookings_are_apart(before: State, after: State) -> Bool {
  after.outings.all_changes(before.outings, (id, was, row) => {
    outing = row else return true
    not outing.status.is_booked
      or (was is some(earlier)
        and earlier.status.is_booked
        and Outing { ..earlier, status: outing.status, report: outing.report } == outing)
      or has_day_to_itself(after, id, outing)
  })
}

fn has_day_to_itself(db: State, id: Str, outing: Outing) -> Bool {
  claim result == is_free(db, id, outing)

  has_no_rival(db.outings_of(outing.proposer_id), id, outing.day)
    and has_no_rival(db.outings_of(outing.partner_id), id, outing.day)
    and has_no_rival(db.outings_on(outing.plot_id), id, outing.day)
}

fn has_no_rival(others: Map<Text, Outing>, id: Str, day: Date) -> Bool {
  others.all((other_id, other) => other_id == id or not other.status.is_booked or other.day != day)
}

// No other outing holds that day for either of the two, or for the plot.
pub spec fn is_free(db: State, id: Str, outing: Outing) -> Bool {
  every other_id: Text {
    if other_id != id
        and db.outings.row(other_id) is some(other)
        and other.status.is_booked
        and other.day == outing.day {
      other.plot_id != outing.plot_id
        and not other.includes(outing.proposer_id)
        and not other.includes(outing.partner_id)
    }
  }
}

pub spec fn nothing_is_booked_twice(db: State) -> Bool {
  every id: Text {
    if db.outings.row(id) is some(outing) and outing.status.is_booked { is_free(db, id, outing) }
  }
}

// `State.rules` proves that no change makes either of those false, and this is where they begin.
pub proof fn new_state_is_sound(today: Date) {
  claim all_coming_are_workable(State {}, today) and nothing_is_booked_twice(State {})
}

pub fn proposals_are_not_repeated(before: State, after: State) -> Bool {
  after.outings.all_changes(before.outings, (id, _, row) => {
    proposal = row else return true
    proposal.status is not :proposed or is_not_repeated(after, id, proposal)
  })
}

pub fn is_not_repeated(db: State, id: Str, proposal: Outing) -> Bool {
  claim result == is_only_one_for_pair(db, id, proposal)

  db.outings_of(proposal.proposer_id).all((other_id, other) => {
    other_id == id
      or not other.status.is_open
      or other.day != proposal.day
      or not other.includes(proposal.partner_id)
  })
}

pub spec fn is_only_one_for_pair(db: State, id: Str, proposal: Outing) -> Bool {
  every other_id: Text {
    if other_id != id
        and db.outings.row(other_id) is some(other)
        and other.status.is_open
        and other.day == proposal.day {
      not (other.includes(proposal.proposer_id) and other.includes(proposal.partner_id))
    }
  }
}

pub fn proposals_are_few(before: State, after: State, tx: Tx) -> Bool {
  after.outings.all_changes(before.outings, (_, _, row) => {
    proposal = row else return true
    proposal.status is not :proposed
      or unanswered(after, proposal.proposer_id, day_of(tx.now)).size <= 10
  })
}

// The ids of someone's proposals that can still be answered.
pub fn unanswered(db: State, sender_id: Str, today: Date) -> List<Text> {
  claim result.all_distinct(id => id)
  claim every id: Text { result.has(id) == is_unanswered(db, id, sender_id, today) }
  claim if has_few_unanswered(db, sender_id, today) { result.size <= 10 }

  db.outings
    .all_with_key(it => it.person, sender_id)
    .keys()
    .filter(id => is_unanswered(db, id, sender_id, today))
}

pub spec fn has_few_unanswered(db: State, sender_id: Str, today: Date) -> Bool {
  every ids: List<Text> {
    if are_unanswered(db, ids, sender_id, today) { ids.size <= 10 }
  }
}

spec fn are_unanswered(db: State, ids: [Text], sender_id: Str, today: Date) -> Bool {
  ids.all_distinct(id => id) and every id in ids { is_unanswered(db, id, sender_id, today) }
}

pub proof fn unanswered_are_among(db: State, sender_id: Str, today: Date, ids: [Text]) {
  require every id: Text {
    if is_unanswered(db, id, sender_id, today) { ids.has(id) }
  }

  claim if ids.size <= 10 { has_few_unanswered(db, sender_id, today) }

  prove every found: List<Text> {
    if are_unanswered(db, found, sender_id, today) { found.size <= ids.size }
  } by {
    if are_unanswered(db, found, sender_id, today) { pigeonhole(found, id => id, ids) }
  }
}

fn is_unanswered(db: State, id: Str, sender_id: Str, today: Date) -> Bool {
  db.outings.get(id) is some(it)
    and it.status is :proposed
    and it.proposer_id == sender_id
    and today <= it.day
}

pub fn outings_are_own(before: State, after: State, tx: Tx) -> Bool {
  after.outings.all_changes(before.outings, (id, was, row) => {
    later = row else return false
    earlier = was else return later.status is :proposed
    (earlier.status.is_open or is_corrected(was, later) or is_brought_back(before, after, id))
      and (is_by_forester(tx) or earlier.includes(tx.user_id))
      and later.plot_id == earlier.plot_id
      and later.includes(earlier.proposer_id)
      and later.includes(earlier.partner_id)
  })
}

pub fn history_only_grows(before: State, after: State, tx: Tx) -> Bool {
  after.entries.all_changes(before.entries, (key, was, _) => {
    outing = after.outings.get(key.0) else return false
    was is none and (is_by_forester(tx) or outing.includes(tx.user_id))
  })
}

pub fn histories_are_short(before: State, after: State) -> Bool {
  after.entries.all_changes(before.entries, (key, _, _) => {
    before.entries.count_under(key.0) < 300 or moves_on(before, after, key.0)
  })
}

// It's agreed, approved or ended, or a voided day is reported. Each of those can only happen once
// for each time that it's proposed. Or a report is corrected or the outing is brought back, which
// only a forester can do.
fn moves_on(before: State, after: State, id: Str) -> Bool {
  reports_voided_day(before, after, id)
    or is_brought_back(before, after, id)
    or corrects_voided_day(before, after, id)
    or (after.outings.get(id) is some(outing) and is_corrected(before.outings.get(id), outing))
    or (before.outings.get(id) is some(earlier)
      and after.outings.get(id) is some(later)
      and later.status != earlier.status
      and later.status is not :proposed)
}

// Every mail about an outing comes with an entry, so this limits the mail as well as the rows.
pub fn sending_is_counted(before: State, after: State, tx: Tx) -> Bool {
  today = day_of(tx.now)
  (earlier, later) = (before.tally(tx.user_id, today), after.tally(tx.user_id, today))
  counts_proposal = earlier.proposals < later.proposals <= 40
  counts_message = earlier.messages < later.messages <= 300
  (counts_proposal
      or after.outings.all_changes(
        before.outings,
        (id, _, row) => row?.status != some(:proposed) or is_brought_back(before, after, id),
      ))
    and after.entries.all_changes(before.entries, (key, _, _) => {
      counts_proposal or counts_message or moves_on(before, after, key.0)
    })
}

pub fn tallies_only_rise(before: State, after: State, tx: Tx) -> Bool {
  after.tallies.all_changes(before.tallies, (id, _, _) => {
    (earlier, later) = (before.tally(id, day_of(tx.now)), after.tally(id, day_of(tx.now)))
    id == tx.user_id and earlier.proposals <= later.proposals and earlier.messages <= later.messages
  })
}

// ## Closing and reopening

fn closes(before: State, after: State, plot_id: Str) -> Bool {
  before.plots.get(plot_id)?.is_closed == false and after.plots.get(plot_id)?.is_closed == true
}

fn reopens(before: State, after: State, plot_id: Str) -> Bool { closes(after, before, plot_id) }

pub fn switches_are_counted(before: State, after: State) -> Bool {
  after.plots.all_changes(before.plots, (_, was, row) => {
    (some(earlier), some(plot)) = (was, row) else return true
    if plot.is_closed == earlier.is_closed {
      plot.switches == earlier.switches
    } else {
      plot.switches > earlier.switches
    }
  })
}

pub fn closings_shelve(before: State, after: State) -> Bool {
  after.shelved.all_changes(before.shelved, (id, _, row) => {
    earlier = before.outings.get(id) else return false
    if row is none { return reopens(before, after, earlier.plot_id) }
    closes(before, after, earlier.plot_id)
      and earlier.status.is_open
      and row == earlier.status
      and after.outings.get(id) == Outing { ..earlier, status: :cancelled }
  })
    and after.outings.all_changes(before.outings, (id, was, _) => {
      earlier = was else return true
      not closes(before, after, earlier.plot_id) or after.shelved.get(id) == earlier.status
    })
    and after.plots.all_changes(before.plots, (plot_id, _, _) => {
      not reopens(before, after, plot_id)
        or after.outings_on(plot_id).all((id, _) => not after.shelved.has(id))
    })
}

// Its plot reopens, and it's again just what it was when the closing cancelled it. The rules about
// who proposes, agrees and approves let this through, since they were kept at the time.
fn is_brought_back(before: State, after: State, id: Str) -> Bool {
  before.shelved.get(id) is some(status)
    and status.is_open
    and before.outings.get(id) is some(earlier)
    and earlier.status is :cancelled
    and after.outings.get(id) == Outing { ..earlier, status }
    and reopens(before, after, earlier.plot_id)
}

pub fn only_reopening_brings_back(before: State, after: State, tx: Tx) -> Bool {
  after.outings.all_changes(before.outings, (id, was, _) => {
    earlier = was else return true
    earlier.status.is_open
      or earlier.status is :done
      or (is_brought_back(before, after, id) and day_of(tx.now) < earlier.day)
  })
}

// ## Held wood

pub fn no_wood_is_promised_twice(before: State, after: State, tx: Tx) -> Bool {
  after.outings.all_changes(before.outings, (_, _, row) => {
    outing = row else return true
    outing.status is not :agreed | :approved or is_not_short(after, outing.plot_id, day_of(tx.now))
  })
}

fn is_not_short(db: State, plot_id: Str, today: Date) -> Bool {
  claim result == has_enough(db, plot_id, today)

  Stock(db, plot_id, today).shortfall() == 0
}

// ## Reports

pub fn due_days_are_kept(before: State, after: State, tx: Tx) -> Bool {
  after.outings.all_changes(before.outings, (id, _, _) => {
    voided = newly_voided(before, after, tx, id) else return true
    after.voided_days_of(id) == before.voided_days_of(id) + [voided]
  })
}

// The approved day that had come, if this change takes it from its outing without a report.
fn newly_voided(before: State, after: State, tx: Tx, id: Str) -> VoidedDay? {
  (earlier, later) = (try before.outings.get(id), try after.outings.get(id))
  if earlier.status is not :approved or day_of(tx.now) < earlier.day { return none }
  if later.status is :approved | :done and later.day == earlier.day { return none }
  VoidedDay {
    day: earlier.day,
    how: if later.status.is_open { :moved } else { :called_off },
    shares: earlier.shares,
    price: earlier.price,
  }
}

pub fn voided_days_are_reported_once(before: State, after: State, tx: Tx) -> Bool {
  after.voided_days.all_changes(before.voided_days, (id, _, _) => {
    outing = after.outings.get(id) else return false
    newly_voided(before, after, tx, id) is not none
      or ((is_by_forester(tx) or outing.includes(tx.user_id))
        and reports_voided_day(before, after, id))
      or (may_correct(tx, outing) and corrects_voided_day(before, after, id))
  })
}

// A day that had no report gets one, and the outing's other voided days stay as they were.
pub fn reports_voided_day(before: State, after: State, id: Str) -> Bool {
  (earlier, later) = (before.voided_days_of(id), after.voided_days_of(id))
  if later.size != earlier.size { return false }

  places = List.filled_by(earlier.size, i => i)
  places.any(i => {
    later[i].report is not none
      and earlier[i] == VoidedDay { ..later[i], report: none }
      and places.all(other => other == i or later[other] == earlier[other])
  })
}

pub fn only_reports_take_wood(before: State, after: State, tx: Tx) -> Bool {
  after.outings.all_changes(before.outings, (_, was, row) => {
    outing = row else return true
    if outing.status is :done {
      is_corrected(was, outing) or (outing.day <= day_of(tx.now) and outing.report is not none)
    } else {
      outing.report == was?.report
    }
  })
}

pub fn reports_name_the_pair(before: State, after: State) -> Bool {
  after.outings.all_changes(before.outings, (_, was, row) => {
    outing = row else return true
    outing.report == was?.report or is_divided(outing, outing.report)
  })
    and after.voided_days.all_changes(before.voided_days, (id, _, _) => {
      outing = after.outings.get(id) else return false
      (earlier, later) = (before.voided_days_of(id), after.voided_days_of(id))
      List.filled_by(later.size, i => i).all(i => {
        later[i].report == earlier.get(i)?.report or is_divided(outing, later[i].report)
      })
    })
}

fn is_divided(outing: Outing, report: Report?) -> Bool {
  report?.haul is some(:divided(taken)) and is_between_pair(outing, taken)
}

// ## Corrections
// `voided_days_are_reported_once` has this rule for a voided day's report.

pub fn forester_corrects(before: State, after: State, tx: Tx) -> Bool {
  after.outings.all_changes(before.outings, (_, was, row) => {
    outing = row else return true
    was?.status != some(:done) or (may_correct(tx, outing) and is_corrected(was, outing))
  })
}

fn may_correct(tx: Tx, outing: Outing) -> Bool {
  is_by_forester(tx) and not outing.includes(tx.user_id)
}

// It was done, and nothing has changed but its report.
fn is_corrected(was: Outing?, outing: Outing) -> Bool {
  was is some(earlier)
    and earlier.status is :done
    and outing == Outing { ..earlier, report: outing.report }
    and follows(earlier.report, outing.report)
}

// One day's report is corrected, and all else about the outing's voided days stays as it was.
pub fn corrects_voided_day(before: State, after: State, id: Str) -> Bool {
  (earlier, later) = (before.voided_days_of(id), after.voided_days_of(id))
  if later.size != earlier.size { return false }

  places = List.filled_by(earlier.size, i => i)
  places.any(i => {
    follows(earlier[i].report, later[i].report)
      and later[i] == VoidedDay { ..earlier[i], report: later[i].report }
      and places.all(other => other == i or later[other] == earlier[other])
  })
}

fn follows(earlier: Report?, later: Report?) -> Bool {
  earlier is some(was) and later is some(now) and now.corrections > was.corrections
}
