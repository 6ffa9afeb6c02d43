// The partners who are suggested to a resident.
import unicode
import server/backend { Now, User }
import /share/kit { Item, Kit, Tool }
import /share/week { Weekday }
import ./access
import ./account
import ./forest_time { day_of }
import ./matching { Worker }
import ./state { State }

pub data Partner {
  key id: Text,
  name: Text,
  introduction: Text,
  kit: Kit,
  unneeded: List<(Tool, Int)>,  // with how many of each the pair ties up
  shared_days: List<Weekday>,
}

// `scarce` is the part of what's lacking that no neighbor offers.
pub data Search { lacking: List<Item>, scarce: List<Item>, partners: List<Partner> }

// This is none if there's nothing to look for, because the plot isn't open or a forester is asking.
export query search(user: User, now: Now, db: State, plot_id: Text) -> Search? {
  plot = access.plot(db, plot_id)
  asker = try access.as_worker(db, user)
  if not plot.is_open_on(day_of(now)) { return none }

  (needs, pool) = (plot.details.needs, neighbors(db, user))
  lacking = matching.missing(needs, asker.kit)
  Search {
    lacking,
    scarce: lacking.filter(item => not pool.any(neighbor => neighbor.kit.items().has(item))),
    partners: matching.suggest(needs, asker, pool).map(found => describe(db, needs, asker, found)),
  }
}

// Everyone who may be suggested, in the order that settles a tie: by days in common, then by name.
pub fn neighbors(db: State, user: User) -> List<Worker> {
  access.open_to_requests(db).sorted_by(it => {
    (-shared_days(db, user.id, it.id).size, unicode.lower(account.name_of(db, it.id)))
  })
}

pub fn shared_days(db: State, one_id: Str, other_id: Str) -> List<Weekday> {
  (one, other) = (db.resident(one_id), db.resident(other_id))
  one.profile.free_days.filter(day => other.profile.free_days.has(day))
}

fn describe(db: State, needs: Kit, asker: Worker, partner: Worker) -> Partner {
  counts = Tool.all.map(tool => (tool, matching.unneeded(tool, needs, asker.kit, partner.kit)))
  Partner {
    id: partner.id,
    name: account.name_of(db, partner.id),
    introduction: db.resident(partner.id).profile.introduction,
    kit: partner.kit.tidied(),
    unneeded: counts.filter(((_, count)) => count > 0),
    shared_days: shared_days(db, asker.id, partner.id),
  }
}
