// The rules about outings' histories and the daily limits, in the order of `State.rules`.
import server/saved_state { Tx }
import ../forest_time { day_of }
import ../state { State }
import ./about_reports { corrects_voided_day, reports_voided_day }
import ./terms { is_brought_back, is_by_forester, is_corrected }

// ## Histories

pub fn history_only_grows(before: State, after: State, tx: Tx) -> Bool {
  after.entries.all_changes(before.entries, (key, was, _) => {
    outing = after.outings.get(key.0) else return false
    was is none and (is_by_forester(tx) or outing.includes(tx.user_id))
  })
}

pub fn histories_are_short(before: State, after: State) -> Bool {
  after.entries.all_changes(before.entries, (key, _, _) => {
    before.entries.count_under(key.0) < 300 or moves_on(before, after, key.0)
  })
}

// It's agreed, approved or ended, or a voided day is reported. Each of those can only happen once
// for each time that it's proposed. Or a report is corrected or the outing is brought back, which
// only a forester can do.
fn moves_on(before: State, after: State, id: Str) -> Bool {
  reports_voided_day(before, after, id)
    or is_brought_back(before, after, id)
    or corrects_voided_day(before, after, id)
    or (after.outings.get(id) is some(outing) and is_corrected(before.outings.get(id), outing))
    or (before.outings.get(id) is some(earlier)
      and after.outings.get(id) is some(later)
      and later.status != earlier.status
      and later.status is not :proposed)
}

// ## Daily limits

// Every mail about an outing comes with an entry, so this limits the mail as well as the rows.
pub fn sending_is_counted(before: State, after: State, tx: Tx) -> Bool {
  today = day_of(tx.now)
  (earlier, later) = (before.tally(tx.user_id, today), after.tally(tx.user_id, today))
  counts_proposal = earlier.proposals < later.proposals <= 40
  counts_message = earlier.messages < later.messages <= 300
  (counts_proposal
      or after.outings.all_changes(
        before.outings,
        (id, _, row) => row?.status != some(:proposed) or is_brought_back(before, after, id),
      ))
    and after.entries.all_changes(before.entries, (key, _, _) => {
      counts_proposal or counts_message or moves_on(before, after, key.0)
    })
}

pub fn tallies_only_rise(before: State, after: State, tx: Tx) -> Bool {
  after.tallies.all_changes(before.tallies, (id, _, _) => {
    (earlier, later) = (before.tally(id, day_of(tx.now)), after.tally(id, day_of(tx.now)))
    id == tx.user_id and earlier.proposals <= later.proposals and earlier.messages <= later.messages
  })
}
