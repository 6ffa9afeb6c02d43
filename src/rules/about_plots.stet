// The rules about listing, closing and reopening plots, in the order of `State.rules`.
import server/saved_state { Tx }
import ../forest_time { day_of }
import ../rows/outing { Outing }
import ../state { State }
import ./terms { closes, is_brought_back, is_by_forester, reopens }

pub fn forester_lists_plots(before: State, after: State, tx: Tx) -> Bool {
  after.plots.all_changes(before.plots, (_, _, row) => is_by_forester(tx) and row is not none)
}

pub fn switches_are_counted(before: State, after: State) -> Bool {
  after.plots.all_changes(before.plots, (_, was, row) => {
    (some(earlier), some(plot)) = (was, row) else return true
    if plot.is_closed == earlier.is_closed {
      plot.switches == earlier.switches
    } else {
      plot.switches > earlier.switches
    }
  })
}

pub fn closings_shelve(before: State, after: State) -> Bool {
  after.shelved.all_changes(before.shelved, (id, _, row) => {
    earlier = before.outings.get(id) else return false
    if row is none { return reopens(before, after, earlier.plot_id) }
    closes(before, after, earlier.plot_id)
      and earlier.status.is_open
      and row == earlier.status
      and after.outings.get(id) == Outing { ..earlier, status: :cancelled }
  })
    and after.outings.all_changes(before.outings, (id, was, _) => {
      earlier = was else return true
      not closes(before, after, earlier.plot_id) or after.shelved.get(id) == earlier.status
    })
    and after.plots.all_changes(before.plots, (plot_id, _, _) => {
      not reopens(before, after, plot_id)
        or after.outings_on(plot_id).all((id, _) => not after.shelved.has(id))
    })
}

pub fn only_reopening_brings_back(before: State, after: State, tx: Tx) -> Bool {
  after.outings.all_changes(before.outings, (id, was, _) => {
    earlier = was else return true
    earlier.status.is_open
      or earlier.status is :done
      or (is_brought_back(before, after, id) and day_of(tx.now) < earlier.day)
  })
}
