// A forester admits each resident who has joined by themselves.
import calls { Seen }
import fields
import unicode
import server/backend { Staff, Tx }
import ./account { name_of }
import ./notices
import ./state { State, database }

// Admitting passes this back, so that nobody gets in under a name that the forester hasn't read.
pub data Applicant { id: Text, name: Text }

pub Applicant is fields.Fields

pub data Waiting { applicant: Applicant, email: Text, is_name_shared: Bool }

// Whoever has waited longest comes first.
export query waiting(_: Staff) -> List<Waiting> {
  var name_counts = Map<Text, Int>()
  for name in database.state().names.all().values() {
    name_counts.get_or_insert(unicode.name_key(name), 0) += 1
  }

  database.state().waiting.all().to_list().sorted_by(it => it.1).filter_map(((id, _)) => {
    member = try database.members().get(id)
    if member.disabled { return none }

    name = name_of(database.state(), id)
    is_name_shared = name_counts.get(unicode.name_key(name)) != 1
    Waiting { applicant: Applicant { id, name }, email: member.name, is_name_shared }
  })
}

export mutation admit(_: Staff, edit db: State, edit tx: Tx, seen: Seen<Applicant>) {
  claim if succeeds {
    db.is_admitted(seen.value.id) and name_of(db, seen.value.id) == seen.value.name
  }

  id = seen.value.id
  if db.is_admitted(id) or tx.members.get(id)?.disabled != false {
    fail calls.invalid("They're no longer waiting.")
  }

  seen.check_unchanged(Applicant { id, name: name_of(db, id) })
  end_wait(edit db, edit tx, id)
}

// This does nothing to someone who is already admitted.
pub fn end_wait(edit db: State, edit tx: Tx, id: Str) {
  if db.is_admitted(id) { return }

  db.waiting.remove(id)
  notices.queue_welcome(edit tx, id)
}
