// A resident's own tools and usual days.
import calls { Edit }
import server/backend { Tx, User }
import /share/kit { Tool }
import /share/week { Weekday }
import ./access
import ./lapses
import ./rows/resident { Profile, Resident }
import ./state { State }

export query mine(user: User, db: State) -> Profile { access.own_profile(db, user) }

export query is_suggested(user: User, db: State) -> Bool {
  claim succeeds and result == access.is_willing(db, user.id)

  access.is_open_to_requests(db, user.id)
}

export mutation save(user: User, edit db: State, edit tx: Tx, change: Edit<Profile>) -> Profile {
  entered = change.over(access.own_profile(db, user))
  tidied = Profile {
    ..entered,
    tools: Tool.all.filter(tool => entered.tools.has(tool)),
    free_days: Weekday.all.filter(day => entered.free_days.has(day)),
  }

  saved = Resident { ..db.resident(tx.user_id), profile: tidied, is_new: false }
  lapses.save_resident(edit db, edit tx, copy tx.user_id, saved)
  tidied
}
