// A forester admits each resident who has joined by themselves.
import calls { Seen }
import fields
import server/backend { Staff, Tx }
import ./account { name_of }
import ./state { State }

// Admitting passes this back, so that nobody gets in under a name that the forester hasn't read.
pub data Applicant { id: Text, name: Text }

pub Applicant is fields.Fields

export mutation admit(_: Staff, edit db: State, edit tx: Tx, seen: Seen<Applicant>) {
  claim if succeeds {
    db.is_admitted(seen.value.id) and name_of(db, seen.value.id) == seen.value.name
  }

  id = seen.value.id
  if db.is_admitted(id) or tx.members.get(id)?.disabled != false {
    fail calls.invalid("They're no longer waiting.")
  }

  seen.check_unchanged(Applicant { id, name: name_of(db, id) })
  end_wait(edit db, id)
}

pub fn end_wait(edit db: State, id: Str) { db.waiting.remove(id) }
