// The wood book: who took how much on which day, and what that costs.
import fields
import time { Date }
import extra/text_order
import server/backend { User }
import /share/wood { Euros, Price, Steres }
import ./access
import ./account { name_of }
import ./approved_days { Place, ReportedDay }
import ./book_sums {
  Sum, adds_up, are_sums, is_total_of, of_all, of_day, of_id, of_line, own_lines_add_up,
}
import ./roles { Role }
import ./state { State }

pub data BookLine {
  resident_id: Text?,  // none if the report isn't divided
  outing_id: Text,
  place: Place,
  day: Date,
  plot: Text,
  steres: Steres,
  price: Price,
  amount: Euros,
}

pub BookLine is fields.Fields

pub data Total { steres: Int, amount: Euros }

// One resident's lines, or else those that aren't divided.
pub data Account { resident_id: Text?, name: Text, lines: List<BookLine>, total: Total }

pub data Book { accounts: List<Account>, total: Total }

// Both days are included, and none sets no limit. What isn't divided comes after the residents.
export query between(user: User, db: State, first: Date?, last: Date?) -> Book {
  spec is_whole = user.role >= Role.forester.rank()
  claim if succeeds and is_whole { adds_up(db, first, last, :everyone, result.total) }
  claim if succeeds and is_whole {
    every it in result.accounts { adds_up(db, first, last, :only(it.resident_id), it.total) }
  }

  // Nobody is billed twice, and nobody who took wood is missing.
  claim if succeeds { result.accounts.all_distinct(it => it.resident_id) }
  claim if succeeds and is_whole {
    every id: Text? {
      (any it in result.accounts { it.resident_id == id })
        or adds_up(db, first, last, :only(id), Total { steres: 0, amount: 0 })
    }
  }

  claim if succeeds and not is_whole {
    every it in result.accounts {
      it.resident_id == user.id and (every own in it.lines { own.resident_id == user.id })
    }
  }

  lines = lines_between(db, user, first, last)
  accounts =
    accounts_of(db, lines).sorted_by(it => (it.resident_id is none, text_order.sort_key(it.name)))
  prove every it in accounts {
    are_sums(lines, first, last, :only(it.resident_id), it.total)
  } by {
    own_lines_add_up(lines, first, last, it.resident_id, it.total)
  }

  Book { accounts, total: total_of(lines) }
}

fn lines_between(db: State, user: User, first: Date?, last: Date?) -> List<BookLine> {
  claim every it in result {
    it.amount == it.price * it.steres and is_within(it.day, first, last)
  }

  claim if user.role >= Role.forester.rank() {
    every sum: Sum {
      if sum.first == first and sum.last == last {
        result.sum(it => of_line(sum, it)) == of_all(db, sum)
      }
    }
  } else {
    every it in result { it.resident_id == user.id }
  }

  ids = access.outing_ids(db, user)
  all = lines_of_outings(db, ids)
  shown = all.filter(
    it => is_within(it.day, first, last)
      and it.steres > 0
      and access.may_see_wood_of(user, it.resident_id)
  )
  if access.is_forester(user) {
    prove ids == db.outings.entries().map(it => it.0)
    prove every sum: Sum { ids.sum(id => of_id(db, sum, id)) == of_all(db, sum) }
    prove every sum: Sum {
      if sum.first == first and sum.last == last {
        shown.sum(it => of_line(sum, it)) == all.sum(it => of_line(sum, it))
      }
    }
  }

  shown.sorted_by(it => it.day)
}

fn lines_of_outings(db: State, ids: [Text]) -> List<BookLine> {
  claim every it in result { it.amount == it.price * it.steres }
  claim every sum: Sum {
    result.sum(it => of_line(sum, it)) == ids.sum(id => of_id(db, sum, id))
  }

  var lines = List<BookLine>()
  for done, id in ids {
    invariant every it in lines { it.amount == it.price * it.steres }
    invariant every sum: Sum {
      lines.sum(it => of_line(sum, it)) == ids[..done].sum(earlier => of_id(db, sum, earlier))
    }

    lines += lines_of_outing(db, id)
  }

  lines
}

pub fn is_within(day: Date, first: Date?, last: Date?) -> Bool {
  (first else day) <= day and day <= (last else day)
}

fn lines_of_outing(db: State, id: Str) -> List<BookLine> {
  claim every it in result { it.amount == it.price * it.steres }
  claim every sum: Sum { result.sum(it => of_line(sum, it)) == of_id(db, sum, id) }

  outing = db.outing(id)
  plot = db.plot(outing.plot_id)
  days = approved_days.reported_days(db, id, outing)
  var lines = List<BookLine>()
  for done, reported in days {
    invariant every it in lines { it.amount == it.price * it.steres }
    invariant every sum: Sum {
      lines.sum(it => of_line(sum, it))
        == days[..done].sum(it => of_day(sum, it.day, it.price, it.report))
    }

    lines += lines_of_day(reported, plot.details.name)
  }

  lines
}

fn lines_of_day(reported: ReportedDay, plot: Str) -> List<BookLine> {
  claim every it in result { it.amount == it.price * it.steres }
  claim every sum: Sum {
    result.sum(it => of_line(sum, it)) == of_day(sum, reported.day, reported.price, reported.report)
  }

  match reported.report.haul {
    :divided(taken) => taken.portions().map(it => line(reported, plot, it.resident_id, it.steres))
    :undivided(steres) => [line(reported, plot, none, steres)]
  }
}

fn line(reported: ReportedDay, plot: Str, resident_id: Text?, steres: Steres) -> BookLine {
  ReportedDay { outing_id, place, day, price, report: _ } = reported
  BookLine { resident_id, outing_id, place, day, plot, steres, price, amount: price * steres }
}

fn accounts_of(db: State, lines: [BookLine]) -> List<Account> {
  claim every it in result {
    identical(it.lines, lines.filter(own => own.resident_id == it.resident_id))
      and not it.lines.is_empty()
      and is_total_of(it.lines, it.total)
  }

  claim every own in lines {
    any it in result { it.resident_id == own.resident_id }
  }

  claim result.all_distinct(it => it.resident_id)

  lines.group_by(it => it.resident_id).map((resident_id, own) => Account {
    resident_id,
    name: if resident_id is some(id) { name_of(db, id) } else { "Not divided" },
    lines: own,
    total: total_of(own),
  })
}

fn total_of(lines: [BookLine]) -> Total {
  claim is_total_of(lines, result)

  Total { steres: lines.sum(it => Int(it.steres)), amount: lines.sum(it => it.amount) }
}
