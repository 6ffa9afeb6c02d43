// How the people on an outing reach each other: by messages, and once they've agreed, by phone.
import calls { Edit }
import server/backend { Tx, User }
import server/private_rows { Private }
import ./access
import ./history
import ./rows/outing { Message }
import ./rows/resident { Phone }
import ./state { State }

export mutation write(user: User, edit db: State, edit tx: Tx, outing_id: Text, text: Message) {
  (outing, _) = access.outing(db, outing_id, user.id, user.role)
  if not outing.status.is_open { fail calls.forbidden("That outing is over.") }
  history.record(edit db, edit tx, outing_id, :wrote(text))
}

export query my_phone(user: User, db: State) -> Phone { access.phone(db, user, user.id) else "" }

export mutation set_phone(user: User, edit db: State, change: Edit<Phone>) -> Phone {
  number = change.over(my_phone(user, db))
  db.phones.put(user.id, Private(user.id, number))
  number
}
