// The plots that the forester lists.
import calls { Edit }
import time { Date }
import server/backend { Now, Staff, Tx, User }
import ./access
import ./forest_time { day_of }
import ./rows/plot { Plot, PlotDetails }
import ./state { State }

pub data ListedPlot { key id: Text, details: PlotDetails, is_closed: Bool, is_open: Bool }

fn listed(id: Str, saved: Plot, now: Moment) -> ListedPlot {
  ListedPlot {
    id,
    details: saved.details,
    is_closed: saved.is_closed,
    is_open: saved.is_open_on(day_of(now)),
  }
}

// The plots that have to be cleared soonest come first.
export query list(_: User, now: Now, db: State) -> List<ListedPlot> {
  access.plots(db).map(((id, saved)) => listed(id, saved, now)).sorted_by(it => it.details.last_day)
}

export query one(_: User, now: Now, db: State, id: Text) -> ListedPlot {
  listed(id, access.plot(db, id), now)
}

export mutation add(_: Staff, edit db: State, edit tx: Tx, details: PlotDetails) -> Text {
  check_not_past(details.last_day, tx.now)
  id = tx.new_id()
  db.plots.insert(id, Plot { details: tidied(details) })
  id
}

export mutation update(
  _: Staff,
  edit db: State,
  edit tx: Tx,
  id: Text,
  change: Edit<PlotDetails>,
) -> PlotDetails {
  saved = access.plot(db, id)
  details = tidied(change.over(saved.details))
  if details.last_day != saved.details.last_day { check_not_past(details.last_day, tx.now) }
  db.plots.put(id, Plot { ..saved, details })
  details
}

export mutation set_closed(_: Staff, edit db: State, id: Text, is_closed: Bool) {
  db.plots.put(id, Plot { ..access.plot(db, id), is_closed })
}

fn tidied(details: PlotDetails) -> PlotDetails {
  PlotDetails { ..details, needs: details.needs.tidied() }
}

fn check_not_past(last_day: Date, now: Moment) {
  if last_day < day_of(now) {
    fail calls.invalid("That day has already passed.", field: "last_day")
  }
}
