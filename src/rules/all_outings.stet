// What the rules are for, said of the whole table of outings and with no index. None of this runs.
// Claims use it to show that the rules and the mutations, which go by indexes, miss nothing.
import time { Date }
import ../rows/outing { Outing }
import ../state { State }
import ./about_outings { is_unanswered }

// A later day leaves fewer outings to come, so this stays true between changes.
pub spec fn all_coming_are_workable(db: State, today: Date) -> Bool {
  every id: Text {
    if db.outings.row(id) is some(outing)
        and outing.status is :proposed | :agreed | :approved
        and today <= outing.day {
      db.is_workable(outing)
    }
  }
}

// No other outing holds that day for either of the two, or for the plot.
pub spec fn is_only_booking_for_day(db: State, id: Str, outing: Outing) -> Bool {
  every other_id: Text {
    if other_id != id
        and db.outings.row(other_id) is some(other)
        and other.status.is_booked
        and other.day == outing.day {
      other.plot_id != outing.plot_id
        and not other.includes(outing.proposer_id)
        and not other.includes(outing.partner_id)
    }
  }
}

pub spec fn nothing_is_booked_twice(db: State) -> Bool {
  every id: Text {
    if db.outings.row(id) is some(outing) and outing.status.is_booked {
      is_only_booking_for_day(db, id, outing)
    }
  }
}

// `State.rules` proves that no change makes either of these false, and this is where they begin.
pub proof fn new_state_is_sound(today: Date) {
  claim all_coming_are_workable(State {}, today) and nothing_is_booked_twice(State {})
}

pub spec fn is_only_one_for_pair(db: State, id: Str, proposal: Outing) -> Bool {
  every other_id: Text {
    if other_id != id
        and db.outings.row(other_id) is some(other)
        and other.status.is_open
        and other.day == proposal.day {
      not (other.includes(proposal.proposer_id) and other.includes(proposal.partner_id))
    }
  }
}

pub spec fn has_few_unanswered(db: State, sender_id: Str, today: Date) -> Bool {
  every ids: List<Text> {
    if are_unanswered(db, ids, sender_id, today) { ids.size <= 10 }
  }
}

spec fn are_unanswered(db: State, ids: [Text], sender_id: Str, today: Date) -> Bool {
  ids.all_distinct(id => id) and every id in ids { is_unanswered(db, id, sender_id, today) }
}

pub proof fn unanswered_are_among(db: State, sender_id: Str, today: Date, ids: [Text]) {
  require every id: Text {
    if is_unanswered(db, id, sender_id, today) { ids.has(id) }
  }

  claim if ids.size <= 10 { has_few_unanswered(db, sender_id, today) }

  prove every found: List<Text> {
    if are_unanswered(db, found, sender_id, today) { found.size <= ids.size }
  } by {
    if are_unanswered(db, found, sender_id, today) { pigeonhole(found, id => id, ids) }
  }
}
