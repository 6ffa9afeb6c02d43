// The plots that the forester lists.
import calls { Edit, Seen }
import time { Date }
import server/backend { Now, Staff, Tx, User }
import /share/kit { Item }
import /share/pair { pair_names }
import /share/stage { Stage }
import ./access
import ./account { name_of }
import ./closings
import ./forest_time { day_of }
import ./lapses
import ./matching { Worker }
import ./notices
import ./partners
import ./rows/plot { Plot, PlotDetails }
import ./state { State }
import ./stock { Stock, held_on, left_on }

pub data ListedPlot {
  key id: Text,
  details: PlotDetails,
  steres_left: Int,
  steres_free: Int,
  is_closed: Bool,
  is_open: Bool,
  switches: Int,
}

fn listed(db: State, id: Str, saved: Plot, now: Moment) -> ListedPlot {
  claim result.steres_left == left_on(db, id)
  claim result.steres_free == max(0, left_on(db, id) - held_on(db, id, day_of(now)))

  stock = Stock(db, id, day_of(now))
  ListedPlot {
    id,
    details: saved.details,
    steres_left: stock.left,
    steres_free: stock.free(),
    is_closed: saved.is_closed,
    is_open: saved.is_open_on(day_of(now)),
    switches: saved.switches,
  }
}

// How a plot suits the resident who is asking. A forester gets none.
pub data Fit {
  brought: List<Item>,
  partner_count: Int?,  // none until they're admitted
}

// The plots that have to be cleared soonest come first.
export query list(user: User, now: Now, db: State) -> List<(ListedPlot, Fit?)> {
  claim if succeeds and not db.is_admitted(user.id) {
    every it in result { it.1?.partner_count is none }
  }

  asker = access.as_worker(db, user)
  pool: List<Worker>? = if access.may_see_neighbors(db, user) {
    partners.neighbors(db, user)
  } else {
    none
  }

  access.plots(db).sorted_by(it => it.1.details.last_day).map(((id, saved)) => {
    fit = asker.map(worker => Fit {
      brought: worker.kit.items(),
      partner_count: pool.map(it => matching.suggest(saved.details.needs, worker, it).size),
    })

    (listed(db, id, saved, now), fit)
  })
}

export query one(_: User, now: Now, db: State, id: Text) -> ListedPlot {
  listed(db, id, access.plot(db, id), now)
}

pub data ShortPlot { key id: Text, name: Text, shortfall: Int }

export query short(_: Staff, now: Now, db: State) -> List<ShortPlot> {
  access.plots(db)
    .map(((id, saved)) => ShortPlot {
      id,
      name: saved.details.name,
      shortfall: Stock(db, id, day_of(now)).shortfall(),
    })
    .filter(it => it.shortfall > 0)
}

export mutation add(_: Staff, edit db: State, edit tx: Tx, details: PlotDetails) -> Text {
  check_not_past(details.last_day, tx.now)
  id = tx.new_id()
  db.plots.insert(id, Plot { details: tidied(details) })
  id
}

export mutation update(
  _: Staff,
  edit db: State,
  edit tx: Tx,
  id: Text,
  change: Edit<PlotDetails>,
) -> PlotDetails {
  saved = access.plot(db, id)
  details = tidied(change.over(saved.details))
  if details.last_day != saved.details.last_day { check_not_past(details.last_day, tx.now) }
  lapses.save_plot(edit db, edit tx, id, Plot { ..saved, details })
  details
}

// An outing that the closing cancelled. It's back at this `stage`, unless there's an `obstacle`.
pub data Reopened { key id: Text, day: Date, pair: Text, stage: Stage, obstacle: Text? }

const overtaken = "This plot has been closed or reopened since you saw it, so nothing was changed. Press again if you mean to undo that."

// Returns none unless this reopens the plot. The earliest day comes first.
export mutation set_closed(
  _: Staff,
  edit db: State,
  edit tx: Tx,
  id: Text,
  is_closed: Bool,
  seen_switches: Seen<Int>,
) -> List<Reopened>? {
  // Nobody undoes a closing or a reopening that they haven't seen.
  claim if succeeds and (old db).plots.row(id)?.switches != seen_switches.value {
    identical(db, old db) and notices.queue never called
  }

  claim if succeeds { db.plots.row(id)?.is_closed == is_closed }

  saved = access.plot(db, id)
  if saved.is_closed == is_closed { return none }

  seen_switches.check_unchanged(saved.switches, message: overtaken)
  if is_closed {
    closings.close(edit db, edit tx, id, saved)
    return none
  }

  shelved = closings.reopen(edit db, edit tx, id, saved)
  shelved.sorted_by(it => it.outing.day).map(it => Reopened {
    id: it.id,
    day: it.outing.day,
    pair: pair_names(name_of(db, it.outing.proposer_id), name_of(db, it.outing.partner_id)),
    stage: it.outing.stage(day_of(tx.now)),
    obstacle: it.obstacle,
  })
}

fn tidied(details: PlotDetails) -> PlotDetails {
  PlotDetails { ..details, needs: details.needs.tidied() }
}

fn check_not_past(last_day: Date, now: Moment) {
  if last_day < day_of(now) {
    fail calls.invalid("That day has already passed.", field: "last_day")
  }
}
