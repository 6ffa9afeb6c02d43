// The days that a pair can choose from, the price that a proposal would take, and how much it may
// ask for.
import time { Date }
import server/backend { Now, User }
import /share/week { Weekday }
import /share/wood { Price }
import ./access
import ./forest_time { day_of }
import ./obstacles
import ./partners
import ./state { State }

// A day is `taken` if either of the two is booked, or the plot is. That doesn't say which.
pub data Choices {
  today: Date,
  last_day: Date,
  taken: List<Date>,
  shared_days: List<Weekday>,
  price: Price,
  steres_free: Int,
}

// For a suggestion, pass the outing that it would change.
export query choices(
  user: User,
  now: Now,
  db: State,
  plot_id: Text,
  partner_id: Text,
  outing_id: Text? = none,
) -> Choices {
  // That's the figure that a proposal is refused by.
  claim if succeeds {
    result.steres_free == obstacles.free_to_propose(db, outing_id else "", plot_id, day_of(now))
  }

  // Nobody learns what another pair's outing holds.
  claim if succeeds and outing_id is some(id) {
    db.outings.row(id) is some(saved) and saved.includes(user.id) and saved.plot_id == plot_id
  }

  // Someone who isn't suggested only shows their days to the other half of an open outing.
  claim if succeeds and not access.is_willing(db, partner_id) {
    any id: Text {
      db.outings.row(id) is some(saved)
        and saved.status is :proposed | :agreed | :approved
        and saved.includes(user.id)
        and saved.includes(partner_id)
    }
  }

  access.check_may_see_days(db, user, partner_id)
  if outing_id is some(id) { access.check_own_outing(db, user, id, plot_id) }
  today = day_of(now)
  related = db.outings_of(user.id).values()
    + db.outings_of(partner_id).values()
    + db.outings_on(plot_id).values()
  var taken = List<Date>()
  for outing in related {
    if outing.status.is_booked and outing.day >= today and not taken.has(outing.day) {
      taken.push(outing.day)
    }
  }

  details = access.plot(db, plot_id).details
  Choices {
    today,
    last_day: details.last_day,
    taken: taken.sorted(),
    shared_days: partners.shared_days(db, user.id, partner_id),
    price: details.price,
    steres_free: obstacles.stock_apart_from(db, outing_id else "", plot_id, today).free(),
  }
}
