// Closing a plot cancels its coming outings, and shelves each with the status that it had.
import server/backend { Tx }
import ./forest_time { day_of }
import ./lapses
import ./rows/plot { Plot }
import ./state { State }

pub fn close(edit db: State, edit tx: Tx, plot_id: Str, plot: Plot) {
  for (id, outing) in db.outings.all_with_key(it => it.plot, plot_id).to_list() {
    if outing.is_coming(day_of(tx.now)) { db.shelved.put(id, outing.status) }
  }

  lapses.save_plot(edit db, edit tx, plot_id, Plot { ..plot, is_closed: true })
}

pub fn reopen(edit db: State, edit tx: Tx, plot_id: Str, plot: Plot) {
  lapses.save_plot(edit db, edit tx, plot_id, Plot { ..plot, is_closed: false })
  for id in db.outings.all_with_key(it => it.plot, plot_id).keys() { db.shelved.remove(id) }
}
