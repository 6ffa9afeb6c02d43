// A forester admits each resident who has joined by themselves.
import calls { Seen }
import fields
import unicode
import server/backend { Staff, Tx, User }
import ./access
import ./account { name_of }
import ./state { State }
import ./welcomes

// Admitting passes this back, so that nobody gets in under a name that the forester hasn't read.
pub data Applicant { id: Text, name: Text }

pub Applicant is fields.Fields

pub data Waiting { applicant: Applicant, email: Text, is_name_shared: Bool }

// Whoever has waited longest comes first. Those who have been disabled are left out.
export query waiting(staff: Staff, db: State) -> List<Waiting> {
  joiners = db.waiting.all().to_list().filter_map(((id, stored)) => {
    if db.resident(id).is_excluded { return none }
    (copy id, copy try access.read_personal(User.of_staff(staff), stored))
  })

  if joiners.is_empty() { return [] }

  var name_counts = Map<Text, Int>()
  for name in db.names.all().values() { name_counts.get_or_insert(likeness(name), 0) += 1 }

  joiners.sorted_by(it => it.1.joined).map(((id, joiner)) => {
    name = name_of(db, id)
    is_name_shared = name_counts.get(likeness(name)) != 1
    Waiting { applicant: Applicant { id, name }, email: joiner.email, is_name_shared }
  })
}

// Two names have the same likeness if they differ only by case, spaces or characters that don't
// show.
fn likeness(name: Str) -> Text {
  var shown = ""
  for c in name.chars {
    if not is_blank(c) { shown.push_char(c) }
  }

  // Turkish pairs I with a dotless i, and a dotted I with i, so all four count as one letter.
  unicode.nfd(unicode.name_key(shown)).replace("ı", "i").replace("i\u{307}", "i")
}

fn is_blank(c: Char) -> Bool {
  c.is_space()
    or unicode.is_default_ignorable(c)
    or unicode.category(c) is :control | :format
    // Unicode has these down as symbols or marks, such as Braille's blank, but nothing is drawn.
    or c is '\u{2800}' | '\u{fffc}' | '\u{16fe4}' | '\u{1d159}'
}

export mutation admit(_: Staff, edit db: State, edit tx: Tx, seen: Seen<Applicant>) {
  claim if succeeds {
    db.is_admitted(seen.value.id) and name_of(db, seen.value.id) == seen.value.name
  }

  id = seen.value.id
  if db.is_admitted(id) or db.resident(id).is_excluded {
    fail calls.invalid("They're no longer waiting.")
  }

  seen.check_unchanged(Applicant { id, name: name_of(db, id) })
  end_wait(edit db, edit tx, id)
}

// This does nothing to someone who is already admitted.
pub fn end_wait(edit db: State, edit tx: Tx, id: Str) {
  if db.is_admitted(id) { return }

  db.waiting.remove(id)
  welcomes.queue(edit tx, id)
}
