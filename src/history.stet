// What has happened to each outing.
import calls
import time { Date }
import server/backend { Tx }
import server/private_rows { Private }
import ./forest_time { day_of }
import ./notices
import ./rows/outing { Entry, Event, Outing }
import ./state { State }

// An outing's screen shows its whole history, so that can't grow without end.
const max_entries = 300

// Anyone can join, each proposal is mailed, and no entry is ever removed. These leave room to plan
// every day of a month at one sitting.
const max_daily_proposals = 40
const max_daily_messages = 300

// Adds an entry, and mails those whom it concerns.
pub fn record(edit db: State, edit tx: Tx, outing_id: Str, event: Event) {
  add_entry(edit db, edit tx, outing_id, event)
  notices.queue(db, edit tx, outing_id, event, notices.news_of(event))
}

// The same for an offer that starts an outing over, whose mail depends on what it `replaced`.
pub fn record_suggestion(
  edit db: State,
  edit tx: Tx,
  outing_id: Str,
  offer: Event,
  replaced: Outing,
) {
  add_entry(edit db, edit tx, outing_id, offer)
  notices.queue(db, edit tx, outing_id, offer, notices.news_of_suggestion(replaced, day_of(tx.now)))
}

fn add_entry(edit db: State, edit tx: Tx, outing_id: Str, event: Event) {
  // Only these can be repeated, and nothing may keep an outing from being called off.
  if event is :offered(_, _, _) | :wrote(_) {
    if db.entries.count_under(outing_id) >= max_entries {
      fail calls.invalid("This outing has no room for more messages or suggestions.")
    }

    count_as_sent(edit db, tx, event)
  }

  entry = Entry { at: tx.now, author_id: tx.user_id, event }
  db.entries.insert((outing_id, tx.new_id()), Private(outing_id, entry))
}

fn count_as_sent(edit db: State, tx: Tx, event: Event) {
  var tally = db.tally(tx.user_id, day_of(tx.now))
  if event is :offered(_, _, _) {
    if tally.proposals >= max_daily_proposals {
      fail calls.invalid("You've proposed {max_daily_proposals} days today. Try again tomorrow.")
    }

    tally.proposals += 1
  } else {
    if tally.messages >= max_daily_messages {
      fail calls.invalid("You've written {max_daily_messages} messages today. Try again tomorrow.")
    }

    tally.messages += 1
  }

  db.tallies.put(tx.user_id, tally)
}
