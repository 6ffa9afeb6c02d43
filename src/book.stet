// The wood book: who took how much on which day, and what that costs.
import fields
import time { Date }
import extra/text_order
import server/backend { User }
import /share/wood { Euros, Price, Steres }
import ./access
import ./account { name_of }
import ./reports { ReportedDay }
import ./state { State }

pub data BookLine {
  resident_id: Text?,  // none if the report isn't divided
  outing_id: Text,
  place: Int?,
  day: Date,
  plot: Text,
  steres: Steres,
  price: Price,
  amount: Euros,
}

pub BookLine is fields.Fields

pub data Total { steres: Int, amount: Euros }

// One resident's lines, or else those that aren't divided.
pub data Account { resident_id: Text?, name: Text, lines: List<BookLine>, total: Total }

pub data Book { accounts: List<Account>, total: Total }

// Both days are included, and none sets no limit. What isn't divided comes after the residents.
export query between(user: User, db: State, first: Date?, last: Date?) -> Book {
  lines = access.outing_ids(db, user)
    .flat_map(id => lines_of_outing(db, id))
    .filter(it => (first else it.day) <= it.day and it.day <= (last else it.day))
    .filter(it => it.steres > 0 and access.may_see_wood_of(user, it.resident_id))
    .sorted_by(it => it.day)

  accounts =
    accounts_of(db, lines).sorted_by(it => (it.resident_id is none, text_order.sort_key(it.name)))
  Book { accounts, total: total_of(lines) }
}

fn lines_of_outing(db: State, id: Str) -> List<BookLine> {
  outing = db.outings.get(id) else panic("an outing is never removed")
  plot = access.plot(db, outing.plot_id).details.name
  reports.reported_days(db, id, outing).flat_map(reported => match reported.report.haul {
    :divided(taken) => taken.portions().map(it => line(reported, plot, it.resident_id, it.steres))
    :undivided(steres) => [line(reported, plot, none, steres)]
  })
}

fn line(reported: ReportedDay, plot: Str, resident_id: Text?, steres: Steres) -> BookLine {
  ReportedDay { outing_id, place, day, price, report: _ } = reported
  BookLine { resident_id, outing_id, place, day, plot, steres, price, amount: price * steres }
}

fn accounts_of(db: State, lines: [BookLine]) -> List<Account> {
  var grouped = Map<Text?, List<BookLine>>()
  for it in lines { grouped.get_or_insert(it.resident_id, []).push(it) }

  grouped.map((resident_id, own) => Account {
    resident_id,
    name: if resident_id is some(id) { name_of(db, id) } else { "Not divided" },
    lines: own,
    total: total_of(own),
  })
}

fn total_of(lines: [BookLine]) -> Total {
  Total { steres: lines.sum(it => Int(it.steres)), amount: lines.sum(it => it.amount) }
}
