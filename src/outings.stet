// What people are shown of outings. planning.stet has what they do to them.
import fields
import time { Date }
import server/backend { Now, User }
import /share/stage { Stage, Step }
import ./access
import ./account { name_of }
import ./forest_time { day_of }
import ./rows/outing { Outing, Status }
import ./state { State }

// What a decision depends on. The page passes this back, and is refused if it has changed since.
pub data Terms { id: Text, day: Date, status: Status, proposer_id: Text }

pub fn Terms.new(id: Str, outing: Outing) -> Terms {
  Terms { id, day: outing.day, status: outing.status, proposer_id: outing.proposer_id }
}

pub data ListedOuting {
  terms: Terms,
  stage: Stage,
  plot_id: Text,
  plot: Text,
  proposer: Text,
  partner: Text,
  steps: List<Step>,  // those that the user may take
}

pub Terms is fields.Fields
pub ListedOuting is fields.Fields

fn listed(db: State, user: User, today: Date, id: Str) -> ListedOuting {
  (outing, part) = access.outing(db, id, user.id, user.role)
  stage = outing.stage(today)
  ListedOuting {
    terms: Terms(id, outing),
    stage,
    plot_id: outing.plot_id,
    plot: access.plot(db, outing.plot_id).details.name,
    proposer: name_of(db, outing.proposer_id),
    partner: name_of(db, outing.partner_id),
    steps: Step.all.filter(step => access.step_refusal(step, part, stage) is none),
  }
}

// A resident gets their own, and a forester gets everyone's. The earliest day comes first.
export query list(user: User, now: Now, db: State) -> List<ListedOuting> {
  today = day_of(now)
  access.outing_ids(db, user).map(id => listed(db, user, today, id)).sorted_by(it => it.terms.day)
}
