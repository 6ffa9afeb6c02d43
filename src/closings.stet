// Closing a plot cancels its coming outings, and shelves each with the status that it had.
// Reopening it brings back those that can still go ahead.
import server/backend { Tx }
import ./forest_time { day_of }
import ./history
import ./lapses
import ./obstacles
import ./rows/outing { Outing }
import ./rows/plot { Plot }
import ./state { State }

pub fn close(edit db: State, edit tx: Tx, plot_id: Str, plot: Plot) {
  for (id, outing) in db.outings.all_with_key(it => it.plot, plot_id).to_list() {
    if outing.is_coming(day_of(tx.now)) { db.shelved.put(id, outing.status) }
  }

  lapses.save_plot(edit db, edit tx, plot_id, Plot { ..plot, is_closed: true })
}

// An outing as it stood before the closing. It has come back, unless there's an `obstacle`.
pub data Shelved { id: Text, outing: Outing, obstacle: Text? = none }

pub fn reopen(edit db: State, edit tx: Tx, plot_id: Str, plot: Plot) -> List<Shelved> {
  var shelved = shelved_on(db, plot_id)
  lapses.save_plot(edit db, edit tx, plot_id, Plot { ..plot, is_closed: false })

  // Wood may have run short, so whoever was furthest along gets it first.
  shelved.sort_by(it => (-Int(it.outing.status), it.outing.day))
  for edit it in shelved {
    db.shelved.remove(it.id)
    it.obstacle = obstacles.to_coming_back(db, tx, it.id, it.outing)
    if it.obstacle is not none { continue }

    db.outings.put(it.id, it.outing)
    history.record(edit db, edit tx, it.id, :brought_back(it.outing.status))
  }

  shelved
}

fn shelved_on(db: State, plot_id: Str) -> List<Shelved> {
  db.outings.all_with_key(it => it.plot, plot_id).to_list().filter_map(((id, saved)) => {
    status = try db.shelved.get(id)
    Shelved { id, outing: Outing { ..saved, status } }
  })
}
