// The plots that the forester lists.
import server/backend { Now, User }
import ./access
import ./forest_time { day_of }
import ./rows/plot { Plot, PlotDetails }
import ./state { State }

pub data ListedPlot { key id: Text, details: PlotDetails, is_closed: Bool, is_open: Bool }

fn listed(id: Str, saved: Plot, now: Moment) -> ListedPlot {
  ListedPlot {
    id,
    details: saved.details,
    is_closed: saved.is_closed,
    is_open: saved.is_open_on(day_of(now)),
  }
}

// The plots that have to be cleared soonest come first.
export query list(user: User, now: Now, db: State) -> List<ListedPlot> {
  access.plots(db, user)
    .map(((id, saved)) => listed(id, saved, now))
    .sorted_by(it => it.details.last_day)
}
