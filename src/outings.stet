// What people are shown of outings. planning.stet has what they do to them.
import fields
import time { Date }
import server/backend { Now, User }
import /share/kit { Item }
import /share/stage { Stage, Step }
import /share/wood { Price, Split }
import ./access
import ./account { name_of }
import ./approved_days { ReportedDay, UnreportedDay, are_unreported }
import ./forest_time { day_of }
import ./obstacles
import ./roles { Role }
import ./rows/outing { Event, Outing, Status }
import ./state { State }

// What a decision depends on. The page passes this back, and is refused if it has changed since.
// `voided_count` tells an approval from an earlier one for the same day.
pub data Terms {
  id: Text,
  day: Date,
  status: Status,
  proposer_id: Text,
  shares: Split?,
  price: Price,
  voided_count: Int,
}

pub fn Terms.new(db: State, id: Str, outing: Outing) -> Terms {
  voided_count = db.voided_days_of(id).size
  Terms {
    id,
    day: outing.day,
    status: outing.status,
    proposer_id: outing.proposer_id,
    shares: outing.shares,
    price: outing.price,
    voided_count,
  }
}

pub data ListedOuting {
  terms: Terms,
  stage: Stage,
  plot_id: Text,
  plot: Text,
  proposer: Text,
  partner: Text,
  partner_id: Text,
  steps: List<Step>,  // those that the user may take
  unreported: List<UnreportedDay>,
}

pub Terms is fields.Fields
pub ListedOuting is fields.Fields

spec fn may_see(db: State, user: User, id: Str) -> Bool {
  db.outings.row(id) is some(saved)
    and (saved.includes(user.id) or user.role >= Role.forester.rank())
}

// The desk draws the days that can be reported, and the unreported ones.
spec fn shows_due_days(db: State, today: Date, id: Str, shown: ListedOuting) -> Bool {
  db.outings.row(id) is some(saved)
    and shown.terms.id == id
    and shown.terms.day == saved.day
    and shown.steps.has(:report_back) == (saved.status is :approved and saved.day <= today)
    and are_unreported(db.voided_days_of(id), shown.unreported)
}

fn listed(db: State, user: User, today: Date, id: Str) -> ListedOuting {
  claim if succeeds { shows_due_days(db, today, id, result) }

  (outing, part) = access.outing(db, id, user.id, user.role)
  stage = outing.stage(today)
  ListedOuting {
    terms: Terms(db, id, outing),
    stage,
    plot_id: outing.plot_id,
    plot: access.plot(db, outing.plot_id).details.name,
    proposer: name_of(db, outing.proposer_id),
    partner: name_of(db, outing.partner_id),
    partner_id: outing.partner_id,
    steps: Step.all.filter(step => access.step_refusal(step, part, stage) is none),
    unreported: approved_days.unreported(db.voided_days_of(id), today),
  }
}

// A resident gets their own, and a forester gets everyone's. The earliest day comes first.
export query list(user: User, now: Now, db: State) -> List<ListedOuting> {
  claim if succeeds {
    every it in result { may_see(db, user, it.terms.id) }
  }

  // No day that needs a report is missing from a forester's list, or from its pair's.
  claim if succeeds {
    every id: Text {
      if may_see(db, user, id) {
        any it in result { shows_due_days(db, day_of(now), id, it) }
      }
    }
  }

  today = day_of(now)
  access.outing_ids(db, user).map(id => listed(db, user, today, id)).sorted_by(it => it.terms.day)
}

// Something that the plot requires, and which of the two have it.
pub data Cover { need: Item, names: List<Text> }

pub data Contact { name: Text, phone: Text }
pub data Line { at: Moment, author: Text, event: Event }

pub data OutingDetails {
  outing: ListedOuting,
  other_id: Text,  // the user's partner, if the user is one of the pair
  pair: List<Contact>,
  directions: Text,
  covers: List<Cover>,  // only while the outing is still to come
  obstacle: Text?,
  reports: List<ReportedDay>,
  may_correct: Bool,
  history: List<Line>,
}

export query one(user: User, now: Now, db: State, id: Text) -> OutingDetails {
  claim if succeeds { may_see(db, user, id) }

  (saved, part) = access.outing(db, id, user.id, user.role)
  (plot, today) = (access.plot(db, saved.plot_id), day_of(now))
  is_coming = saved.is_coming(today)
  OutingDetails {
    outing: listed(db, user, today, id),
    other_id: saved.other_than(user.id),
    pair: [contact(db, user, saved.proposer_id), contact(db, user, saved.partner_id)],
    directions: plot.details.directions,
    covers: if is_coming {
      plot.details.needs.items().map(need => cover(db, saved, need))
    } else {
      []
    },
    obstacle: if is_coming { obstacle(db, id, saved, today) } else { none },
    reports: approved_days.reported_days(db, id, saved),
    may_correct: access.may_correct(part),
    history: history(db, user, id),
  }
}

fn obstacle(db: State, id: Str, outing: Outing, today: Date) -> Text? {
  if obstacles.find(db, id, outing, today) is some(found) { return found }
  obstacles.to_confirming(db, outing, today)
}

fn contact(db: State, user: User, id: Str) -> Contact {
  Contact { name: name_of(db, id), phone: access.phone(db, user, id) else "" }
}

fn history(db: State, user: User, id: Str) -> List<Line> {
  db.entries.all().under(id).values().filter_map(stored => {
    entry = try access.read_entry(db, user, stored)
    Line { at: entry.at, author: name_of(db, entry.author_id), event: entry.event }
  })
}

fn cover(db: State, outing: Outing, need: Item) -> Cover {
  owners =
    [outing.proposer_id, outing.partner_id].filter(id => db.resident(id).kit().items().has(need))
  Cover { need, names: owners.map(id => name_of(db, id)) }
}
