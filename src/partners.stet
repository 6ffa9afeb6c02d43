// The partners who are suggested to a resident.
import extra/text_order
import server/backend { Now, User }
import /share/kit { Course, Item, Kit, Tool }
import /share/week { Weekday }
import ./access
import ./account
import ./forest_time { day_of }
import ./matching { Worker }
import ./roles { Role }
import ./state { State }

pub data Partner {
  key id: Text,
  name: Text,
  introduction: Text,
  kit: Kit,
  unneeded: List<(Tool, Int)>,  // with how many of each the pair ties up
  shared_days: List<Weekday>,
}

// `scarce` is the part of what's lacking that no neighbor offers.
pub data Search { lacking: List<Item>, scarce: List<Item>, partners: List<Partner> }

// This is none if the plot isn't open, or if the asker is a forester or hasn't been admitted.
export query search(user: User, now: Now, db: State, plot_id: Text) -> Search? {
  claim succeeds == (db.plots.row(plot_id) is not none)
  claim if succeeds and db.plots.row(plot_id) is some(listed) {
    (result is none)
      == (user.role >= Role.forester.rank()
        or db.waiting.row(user.id) is not none
        or listed.is_closed
        or listed.details.last_day < day_of(now))
  }

  claim if succeeds and result is some(found) {
    db.plots.row(plot_id) is some(listed)
      and are_suggested(db, listed.details.needs, user.id, found.partners)
  }

  plot = access.plot(db, plot_id)
  asker = try access.as_worker(db, user)
  if not plot.is_open_on(day_of(now)) or not access.may_see_neighbors(db, user) { return none }

  (needs, pool) = (plot.details.needs, neighbors(db, user))
  lacking = matching.missing(needs, asker.kit)
  Search {
    lacking,
    scarce: lacking.filter(item => not pool.any(neighbor => neighbor.kit.items().has(item))),
    partners: ranked(db, needs, asker, pool),
  }
}

fn ranked(db: State, needs: Kit, asker: Worker, pool: [Worker]) -> List<Partner> {
  proved require access.is_as_saved(db, asker) and access.are_the_willing(db, pool)
  claim are_suggested(db, needs, asker.id, result)

  found = matching.suggest(needs, asker, pool)
  prove every it in found { pool.has(it) }
  prove every it in pool {
    if would_do(db, needs, asker.id, it.id) { found.has(it) }
  }

  shown = found.map(it => describe(db, needs, asker, it))
  prove every i in 0..found.size { shown[i].id == found[i].id }
  shown
}

// What a search promises, said of the saved rows.
spec fn are_suggested(db: State, needs: Kit, asker_id: Str, partners: [Partner]) -> Bool {
  (every partner in partners { would_do(db, needs, asker_id, partner.id) })
    and (every id: Text {
      if would_do(db, needs, asker_id, id) {
        any partner in partners { partner.id == id }
      }
    })
    and (every i in 1..partners.size {
      tied_up(db, needs, asker_id, partners[i - 1].id)
        <= tied_up(db, needs, asker_id, partners[i].id)
    })
}

spec fn would_do(db: State, needs: Kit, asker_id: Str, id: Str) -> Bool {
  (asker, other) = (db.resident(asker_id), db.resident(id))
  id != asker_id
    and access.is_willing(db, id)
    and (every tool in needs.tools {
      asker.profile.tools.has(tool) or other.profile.tools.has(tool)
    })
    and (every course in needs.courses { asker.verified.has(course) or other.verified.has(course) })
}

spec fn tied_up(db: State, needs: Kit, asker_id: Str, id: Str) -> Int {
  matching.left_over(
    needs.tools,
    db.resident(asker_id).profile.tools,
    db.resident(id).profile.tools,
  )
}

// Everyone who may be suggested, in the order that settles a tie: by days in common, then by name.
pub fn neighbors(db: State, user: User) -> List<Worker> {
  claim access.are_the_willing(db, result)

  access.open_to_requests(db).sorted_by(it => {
    (-shared_days(db, user.id, it.id).size, text_order.sort_key(account.name_of(db, it.id)))
  })
}

pub fn shared_days(db: State, one_id: Str, other_id: Str) -> List<Weekday> {
  (one, other) = (db.resident(one_id), db.resident(other_id))
  one.profile.free_days.filter(day => other.profile.free_days.has(day))
}

fn describe(db: State, needs: Kit, asker: Worker, partner: Worker) -> Partner {
  claim result.id == partner.id
  claim every course: Course {
    result.kit.courses.has(course) == partner.kit.courses.has(course)
  }

  claim result.unneeded.sum(it => it.1) == matching.unneeded_total(needs, asker.kit, partner.kit)

  counts = Tool.all.map(tool => (tool, matching.unneeded(tool, needs, asker.kit, partner.kit)))
  Partner {
    id: partner.id,
    name: account.name_of(db, partner.id),
    introduction: db.resident(partner.id).profile.introduction,
    kit: partner.kit.tidied(),
    unneeded: counts.filter(((_, count)) => count > 0),
    shared_days: shared_days(db, asker.id, partner.id),
  }
}
