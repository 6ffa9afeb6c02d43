// Who is mailed about each event in an outing's history, and with what news. notice_sending.stet
// takes each notice from the queue, and notice_wording.stet puts it into words.
import time { Date }
import server/backend { Tx }
import server/jobs
import ./access
import ./rows/notice { News, Notice }
import ./rows/outing { Event, Outing }
import ./state { State }

pub data Notices {}

pub Notices is jobs.Queue {
  name = "notices"
  Value = Notice
}

pub fn queue(db: State, edit tx: Tx, outing_id: Str, event: Event, news: News) {
  for recipient_id in recipients(tx, db.outing(outing_id), event) {
    Notices {}.add(edit tx, recipient_id, Notice { outing_id, recipient_id, news })
  }
}

pub fn news_of(event: Event) -> News {
  match event {
    :brought_back(_) => :brought_back
    :reported(day, taken) => :reported(day, taken)
    :corrected(day, was, taken, reason) => :corrected(day, was, taken, reason)
    else => :standing
  }
}

// A suggestion's event doesn't say what it replaced, so this goes by the outing as it was.
pub fn news_of_suggestion(replaced: Outing, today: Date) -> News {
  was_planned = replaced.status.is_booked and replaced.is_coming(today)
  if was_planned { :started_over(replaced.day) } else { :standing }
}

fn recipients(tx: Tx, outing: Outing, event: Event) -> List<Text> {
  pair: List<Text> = [outing.proposer_id, outing.partner_id]
  others = pair.filter(id => id != tx.user_id)
  match event {
    :proposed(_) | :offered(_, _, _) | :approved | :called_off(_) | :reported(_, _) => others
    :corrected(_, _, _, _) | :brought_back(_) => pair
    :agreed => others + forester_ids(tx)
    :lapsed(_) => pair  // Whoever caused it may not have noticed.
    :returned(_) | :returned_from(_, _) | :wrote(_) => []
  }
}

fn forester_ids(tx: Tx) -> List<Text> {
  tx.members.list().items.filter(it => access.is_acting_forester(it)).map(it => copy it.id)
}
