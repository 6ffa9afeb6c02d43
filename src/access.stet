// Who may see and do what. Queries and mutations get their rows from these functions, and don't
// test the user themselves.
import calls
import server/backend { User }
import ./roles
import ./rows/plot { Plot }
import ./state { State }

pub fn is_forester(user: User) -> Bool { roles.with_rank(user.role) is :forester }

// ## Plots
// Everyone who is signed in may see every plot.

pub fn plots(db: State) -> List<(Text, Plot)> { db.plots.all().to_list() }

pub fn plot(db: State, id: Str) -> Plot {
  db.plots.get(id) else fail calls.not_found("There's no such plot.")
}
