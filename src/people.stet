// What foresters do to other people's accounts. Nobody can change their own, so a forester is
// always left.
//
// Nothing here sets a password or an address, since whoever can do that can sign in as anyone, and
// read what's private to them. People choose their own passwords, by a link that's mailed to them.
import calls { Edit }
import fields
import server/backend { After, Staff, Tx }
import server/members
import server/password_reset
import /share/kit { Kit }
import ./access
import ./account { UserName }
import ./account_mail
import ./admission
import ./lapses
import ./roles { Role }
import ./rows/resident { Resident }
import ./rules/about_people
import ./state { State, database }

// If the role went to whoever joined first, a stranger could take over a new server. If no forester
// can sign in, a new ADMIN_EMAIL adds another, who can then disable the old ones.
pub fn add_first_forester() {
  members.add_admin_from_env_with(
    "ADMIN_EMAIL",
    "ADMIN_PASSWORD",
    database,
    Role.forester.rank(),
    (draft, forester) => {
      if draft.tx.role != Role.forester.rank() { panic("this is the new forester's own change") }
      draft.state.names.insert(forester.id, "The forester")
    },
  )
}

pub data Person {
  key id: Text,
  name: Text,
  email: Text,
  role: Role,
  kit: Kit,
  is_invited: Bool,
  is_admitted: Bool,
  is_disabled: Bool,
  may_change: Bool,
}

pub Person is fields.Fields

export query list(staff: Staff) -> List<Person> {
  database.members().list().items.map(member => Person {
    id: member.id,
    name: account.name_of(database.state(), member.id),
    email: member.name,
    role: roles.with_rank(member.role),
    kit: database.state().resident(member.id).kit().tidied(),
    is_invited: member.invited,
    is_admitted: database.state().is_admitted(member.id),
    is_disabled: member.disabled,
    may_change: member.id != staff.id,
  })
}

// Adds a member, and mails them a link. Until they've used it, inviting them again sends a new one.
// Checking the mail settings needs a port, which a transaction can't use. So this returns `After`,
// and Invitation's `save` is the transaction.
export mutation invite(_: Staff, name: UserName, email: Text, role: Role) -> After<Invitation, ()> {
  account_mail.check_can_send()
  After(Invitation { name, email, role })
}

data Invitation { name: UserName, email: Text, role: Role }

Invitation is backend.Change {
  fn save(self, staff: Staff, edit db: State, edit tx: Tx) {
    member = password_reset.invite(edit tx, @email, members.as_staff(staff), database)
    set_role(staff, edit db, edit tx, member.id, @role)
    db.names.put(member.id, @name)
  }
}

// Removes someone who hasn't accepted, which ends their link and frees their address.
export mutation withdraw(staff: Staff, edit db: State, edit tx: Tx, id: Text) {
  claim if succeeds { about_people.matches_account(db, tx, id) }

  members.withdraw_invitation(edit tx, id, members.as_staff(staff), database)
  db.names.remove(id)
  update_exclusion(edit db, edit tx, id)
}

export mutation rename(_: Staff, edit db: State, id: Text, change: Edit<UserName>) -> UserName {
  name = change.over(db.names.get(id) else fail calls.not_found("There's no such person."))
  db.names.put(id, name)
  name
}

export mutation set_role(staff: Staff, edit db: State, edit tx: Tx, id: Text, role: Role) {
  claim if succeeds { about_people.matches_account(db, tx, id) }
  claim if succeeds {
    db.is_admitted(id) == (role is :forester or (old db).is_admitted(id))
  }

  members.set_role(edit tx, id, role.rank(), members.as_staff(staff), database)
  if role is :forester { admission.end_wait(edit db, edit tx, id) }
  update_exclusion(edit db, edit tx, id)
}

// For someone who has left. They're signed out and can't sign in, and their rows stay.
export mutation set_disabled(
  staff: Staff,
  edit db: State,
  edit tx: Tx,
  id: Text,
  is_disabled: Bool,
) {
  claim if succeeds { about_people.matches_account(db, tx, id) }

  if is_disabled {
    members.disable(edit tx, id, members.as_staff(staff), database)
  } else {
    members.enable(edit tx, id, members.as_staff(staff), database)
  }

  update_exclusion(edit db, edit tx, id)
}

// A search can't see accounts, so a resident's row says if they may take part.
fn update_exclusion(edit db: State, edit tx: Tx, id: Str) {
  claim about_people.matches_account(db, tx, id)

  is_excluded = not access.may_take_part(tx, id)
  lapses.save_resident(edit db, edit tx, id, Resident { ..db.resident(id), is_excluded })
}
