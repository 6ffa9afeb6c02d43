// Who may see and do what. Queries and mutations get their rows from these functions, and don't
// test the user themselves.
import server/backend { User }
import ./roles
import ./rows/plot { Plot }
import ./state { State }

pub fn is_forester(user: User) -> Bool { roles.with_rank(user.role) is :forester }

// ## Plots
// Everyone who is signed in may see every plot.

pub fn plots(db: State, _user: User) -> List<(Text, Plot)> { db.plots.all().to_list() }
