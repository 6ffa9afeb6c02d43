// Cancels the coming outings that a change to a resident or a plot has made unworkable. It's part
// of that same change, so there's no moment at which an uncovered pair holds an approval.
import server/backend { Tx }
import ./forest_time { day_of }
import ./history
import ./obstacles
import ./rows/outing { Outing }
import ./state { State }

pub fn cancel_for_resident(edit db: State, edit tx: Tx, resident_id: Str) {
  cancel_unworkable(edit db, edit tx, db.outings.all_with_key(it => it.person, resident_id).keys())
}

pub fn cancel_for_plot(edit db: State, edit tx: Tx, plot_id: Str) {
  cancel_unworkable(edit db, edit tx, db.outings.all_with_key(it => it.plot, plot_id).keys())
}

// The outings are as they were, except that some open ones among `ids` have been cancelled.
spec fn only_cancelled(before: State, after: State, ids: [Text]) -> Bool {
  every id: Text {
    after.outings.row(id) == before.outings.row(id)
      or (ids.has(id)
        and before.outings.row(id) is some(was)
        and was.status.is_open
        and after.outings.row(id) == some(Outing { ..was, status: :cancelled }))
  }
}

fn cancel_unworkable(edit db: State, edit tx: Tx, ids: [Text]) {
  claim only_cancelled(old db, db, ids)

  today = day_of(tx.now)
  var reasons = List<(Text, Text)>()
  for id in ids {
    invariant only_cancelled(old db, db, ids)

    outing = db.outings.get(id) else panic("an outing is never removed")
    if not outing.is_coming(today) or db.is_workable(outing) { continue }

    reasons.push((id, obstacles.why_unworkable(db, outing)))
    db.outings.put(id, Outing { ..outing, status: :cancelled })
  }

  for (id, reason) in reasons { history.record(edit db, edit tx, id, :lapsed(reason)) }
}
