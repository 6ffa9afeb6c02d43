// What has happened to each outing.
import calls
import time { Date }
import server/backend { Tx }
import server/private_rows { Private }
import ./forest_time { day_of }
import ./notices
import ./rows/outing { Entry, Event }
import ./state { State }

// An outing's screen shows its whole history, so that can't grow without end.
const max_entries = 300

// Anyone can join, each proposal is mailed, and no entry is ever removed. These leave room to plan
// every day of a month at one sitting.
const max_daily_proposals = 40
const max_daily_messages = 300

// Adds an entry, and tells those whom it concerns. If the event ends the pair's plan for a day
// that's still to come by starting over, pass the old one as `dropped_day`.
pub fn record(
  edit db: State,
  edit tx: Tx,
  outing_id: Str,
  event: Event,
  dropped_day: Date? = none,
) {
  // Only these can be repeated, and nothing may keep an outing from being called off.
  if event is :offered(_, _, _) | :wrote(_) {
    if db.entries.count_under(outing_id) >= max_entries {
      fail calls.invalid("This outing has no room for more messages or suggestions.")
    }

    count_as_sent(edit db, tx, event)
  }

  entry = Entry { at: tx.now, author_id: tx.user_id, event }
  db.entries.insert((outing_id, tx.new_id()), Private(outing_id, entry))
  notices.queue(db, edit tx, outing_id, event, dropped_day)
}

fn count_as_sent(edit db: State, tx: Tx, event: Event) {
  var tally = db.tally(tx.user_id, day_of(tx.now))
  if event is :offered(_, _, _) {
    if tally.proposals >= max_daily_proposals {
      fail calls.invalid("You've proposed {max_daily_proposals} days today. Try again tomorrow.")
    }

    tally.proposals += 1
  } else {
    if tally.messages >= max_daily_messages {
      fail calls.invalid("You've written {max_daily_messages} messages today. Try again tomorrow.")
    }

    tally.messages += 1
  }

  db.tallies.put(tx.user_id, tally)
}
