// Who may see and do what. Queries and mutations get their rows from these functions, and don't
// test the user themselves.
import calls
import server/backend { User }
import ./roles
import ./rows/plot { Plot }
import ./rows/resident { Profile }
import ./state { State }

pub fn is_forester(user: User) -> Bool { roles.with_rank(user.role) is :forester }

pub fn check_resident(user: User) {
  if is_forester(user) {
    fail calls.forbidden("That's for residents. A forester doesn't go on outings.")
  }
}

// ## Plots
// Everyone who is signed in may see every plot.

pub fn plots(db: State) -> List<(Text, Plot)> { db.plots.all().to_list() }

pub fn plot(db: State, id: Str) -> Plot {
  db.plots.get(id) else fail calls.not_found("There's no such plot.")
}

// ## Residents

pub fn own_profile(db: State, user: User) -> Profile {
  check_resident(user)
  db.resident(user.id).profile
}
