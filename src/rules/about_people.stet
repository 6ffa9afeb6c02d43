// The rules about accounts, kits and private rows, in the order of `State.rules`.
import server/saved_state { Tx }
import ../state { State }
import ./terms { is_by_forester, is_resident }

// ## Admission
// Every account is saved with a name, so a new name is a new account.

pub fn joiners_wait(before: State, after: State, tx: Tx) -> Bool {
  is_by_forester(tx) or after.names.all_changes(before.names, (id, was, _) => {
    was is not none or not after.is_admitted(id)
  })
}

pub fn forester_admits(before: State, after: State, tx: Tx) -> Bool {
  after.waiting.all_changes(before.waiting, (id, _, row) => {
    if row is none { is_by_forester(tx) } else { id == tx.user_id and not before.names.has(id) }
  })
}

pub fn only_admitted_take_part(before: State, after: State) -> Bool {
  after.outings.all_changes(before.outings, (_, _, row) => {
    outing = row else return true
    not outing.status.is_open
      or (after.is_admitted(outing.proposer_id) and after.is_admitted(outing.partner_id))
  })
    and after.residents.all_changes(before.residents, (id, _, _) => {
      after.is_admitted(id)
        or after.resident(id).verified.all(course => before.resident(id).verified.has(course))
    })
}

// ## Accounts

pub fn forester_sets_names(before: State, after: State, tx: Tx) -> Bool {
  is_by_forester(tx)
    or after.names.all_changes(
      before.names,
      (id, _, _) => id == tx.user_id and not after.is_admitted(id),
    )
}

pub fn forester_excludes(before: State, after: State, tx: Tx) -> Bool {
  after.residents.all_changes(before.residents, (id, _, _) => {
    is_by_forester(tx) or after.resident(id).is_excluded == before.resident(id).is_excluded
  })
}

pub fn exclusions_follow_accounts(before: State, after: State, tx: Tx) -> Bool {
  after.residents.all_changes(before.residents, (id, _, _) => {
    after.resident(id).is_excluded == before.resident(id).is_excluded
      or matches_account(after, tx, id)
  })
}

pub fn matches_account(db: State, tx: Tx, id: Str) -> Bool {
  db.resident(id).is_excluded == not is_resident(tx, id)
}

// ## Kits

pub fn profiles_are_own(before: State, after: State, tx: Tx) -> Bool {
  after.residents.all_changes(before.residents, (id, _, _) => {
    id == tx.user_id or after.resident(id).profile == before.resident(id).profile
  })
}

pub fn forester_verifies(before: State, after: State, tx: Tx) -> Bool {
  after.residents.all_changes(before.residents, (id, _, _) => {
    (is_by_forester(tx) and id != tx.user_id)
      or after.resident(id).verified == before.resident(id).verified
  })
}

pub fn newcomers_stay_unlisted(before: State, after: State, tx: Tx) -> Bool {
  after.residents.all_changes(before.residents, (id, _, _) => {
    (was, now) = (before.resident(id), after.resident(id))
    now.is_new or not was.is_new or id == tx.user_id or not now.verified.is_empty()
  })
}

// ## Private rows

pub fn phones_are_own(before: State, after: State, tx: Tx) -> Bool {
  after.phones.all_changes(before.phones, (id, _, _) => id == tx.user_id)
}

pub fn certificates_are_own(before: State, after: State, tx: Tx) -> Bool {
  is_by_forester(tx)
    or after.certificates.all_changes(before.certificates, (key, _, _) => key.0 == tx.user_id)
}

// Its owner decides who may read such a row, and its key where it's shown.
pub fn owners_match_keys(before: State, after: State) -> Bool {
  after.phones.all_changes(before.phones, (id, _, row) => row is none or row?.owner == id)
    and after.waiting.all_changes(before.waiting, (id, _, row) => row is none or row?.owner == id)
    and after.certificates.all_changes(
      before.certificates,
      (key, _, row) => row is none or row?.owner == key.0,
    )
    and after.entries.all_changes(
      before.entries,
      (key, _, row) => row is none or row?.owner == key.0,
    )
}
