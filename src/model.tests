// Runs generated actions on the server and on a plain model of NOTES.md. The proofs say what can't
// happen, so this is mainly to see that the rest does: the server accepts just what the model does.
import calls { Seen }
import server/scenarios { TestClient, move_clock }
import /share/kit { Kit, Tool }
import /share/wood { Euros, Price, Split, Steres }
import ./admission { Applicant }
import ./book
import ./fixtures/accounts { signed_in }
import ./fixtures/cast { Cast, Neighbor, at_price, beeches, march, offer }
import ./main { play }
import ./outings
import ./partners
import ./people
import ./planning { Offer }
import ./plots
import ./reports
import ./rows/outing { Status }
import ./rows/plot { PlotDetails }
import ./training

type Who = anna | beni | cilli | dora | emil

// The beeches take a saw, a trailer and training, and the birches only a trailer.
type Wood = beeches | birches

// These are days in March, and places in the list of outings.
type Day = Int where 1 <= it <= 3
type Place = Int where 0 <= it <= 5

// Ster for an outing's proposer, and for its partner. Each plot starts with 10.
type Few = Int where 0 <= it <= 6
data Amounts { proposer: Few, partner: Few }

// How many of a plot's closings and reopenings a forester hasn't seen.
type Missed = Int where 1 <= it <= 3

type Action =
  | propose(Who, Who, Wood, Day, Amounts)
  | accept(Place)
  | approve(Place)
  | suggest(Place, is_by_proposer: Bool, Day, Amounts)
  | call_off(Place)
  | report_back(Place, Amounts)
  | report_voided_day(Place, Amounts)
  | correct(Place, Amounts)
  | set_amount(Wood, Few)
  | raise_price(Wood)
  | admit_emil
  | set_tools(Who, has_saw: Bool, has_trailer: Bool)
  | toggle_training(Who)
  | toggle_disabled(Who)
  | toggle_closed(Wood)
  | set_closed(Wood, Bool)
  | set_closed_late(Wood, Bool, missed: Missed)
  | next_day

type Actions = List<Action> where it.size <= 24

// ## The model

data Person {
  tools: List<Tool>,
  is_trained: Bool,
  is_disabled: Bool = false,
  is_admitted: Bool = true,
}

data Trip {
  proposer: Who,
  partner: Who,
  wood: Wood,
  day: Int,
  shares: Amounts,
  price: Price,
  status: Status = :proposed,
  before_closing: Status? = none,  // while its plot is closed, if that cancelled it
}

// `is_voided` once its trip has been cancelled or moved. `taken` is none until it's reported.
data Approval { place: Int, trip: Trip, is_voided: Bool = false, taken: Amounts? = none }

data Forest {
  today: Int = 1,
  persons: List<Person> = [
    Person { tools: [:trailer], is_trained: false },
    Person { tools: [:chainsaw], is_trained: true },
    Person { tools: [:chainsaw, :trailer], is_trained: true },
    Person { tools: [], is_trained: false },
    Person { tools: [:trailer], is_trained: false, is_admitted: false },
  ],
  is_closed: List<Bool> = [false, false],
  switches: List<Int> = [0, 0],
  amounts: List<Steres> = [10, 10],
  prices: List<Price> = [32.50, 32.50],
  trips: List<Trip> = [],
  approvals: List<Approval> = [],
}

fn Trip.has(self, who: Who) -> Bool { @proposer == who or @partner == who }
fn Trip.is_live(self) -> Bool { @status is :proposed | :agreed | :approved }

fn Amounts.sum(self) -> Int { Int(@proposer) + @partner }

fn Amounts.of_person(self, trip: Trip, who: Who) -> Int {
  if who == trip.proposer { @proposer } else if who == trip.partner { @partner } else { 0 }
}

fn Forest.left(self, wood: Wood) -> Int {
  taken = @approvals.filter(it => it.trip.wood == wood).sum(it => it.taken?.sum() else 0)
  max(0, @amounts[Int(wood)] - taken)
}

// This leaves out all that's held by the trip at `except`.
fn Forest.held(self, wood: Wood, except: Int = -1) -> Int {
  var held = 0
  for place, trip in @trips {
    if place != except and trip.wood == wood and trip.status is :agreed and trip.day >= @today {
      held += trip.shares.sum()
    }
  }

  for it in @approvals {
    if it.place != except and it.trip.wood == wood and it.taken is none {
      held += it.trip.shares.sum()
    }
  }

  held
}

fn Forest.has_wood_for(self, place: Int, trip: Trip) -> Bool {
  (wanted, left) = (trip.shares.sum(), @left(trip.wood))
  match trip.status {
    :proposed => 0 < wanted <= left - @held(trip.wood, except: place)
    :agreed => wanted <= left - @held(trip.wood)
    else => @held(trip.wood) <= left
  }
}

fn Forest.can_work(self, one: Who, other: Who, wood: Wood) -> Bool {
  pair = [copy @persons[Int(one)], copy @persons[Int(other)]]
  tools = pair[0].tools + pair[1].tools
  one != other
    and not @is_closed[Int(wood)]
    and not pair.any(it => it.is_disabled or not it.is_admitted)
    and tools.has(:trailer)
    and (wood is :birches or (tools.has(:chainsaw) and pair.any(it => it.is_trained)))
}

// Whether the trip may take this place in the list.
fn Forest.may_go_ahead(self, place: Int, trip: Trip) -> Bool {
  for at, other in @trips {
    if at == place or other.day != trip.day { continue }
    (has_one, has_other) = (other.has(trip.proposer), other.has(trip.partner))
    is_held = other.status is :agreed | :approved | :done
    if is_held and (has_one or has_other or other.wood == trip.wood) { return false }
    if trip.status is :proposed and other.is_live() and has_one and has_other { return false }
  }

  trip.day >= @today
    and @can_work(trip.proposer, trip.partner, trip.wood)
    and @has_wood_for(place, trip)
}

// Returns the trip after this action, or none if the action is refused.
fn Forest.stepped(self, place: Int, action: Action) -> Trip? {
  trip = @trips[place]
  moved = match (action, trip.status) {
    (:accept(_), :proposed) => Trip { ..trip, status: :agreed }
    (:approve(_), :agreed) => Trip { ..trip, status: :approved }
    (:suggest(_, is_by_proposer, day, shares), _) if trip.is_live() => {
      (proposer, partner) = trip.pair_starting(is_by_proposer)
      next = Trip {
        proposer,
        partner,
        wood: trip.wood,
        day,
        shares,
        price: @prices[Int(trip.wood)],
      }

      has_come = trip.status is :approved and trip.day <= @today
      is_same = Who.all.all(who => shares.of_person(next, who) == trip.shares.of_person(trip, who))
      if day == trip.day and (is_same or has_come) { return none }
      next
    }
    (:call_off(_), :agreed) => return Trip { ..trip, status: :rejected }
    (:call_off(_), _) if trip.is_live() => return Trip { ..trip, status: :cancelled }
    (:report_back(_, _), :approved) if trip.day <= @today => return Trip { ..trip, status: :done }
    else => return none
  }

  if @may_go_ahead(place, moved) { moved } else { none }
}

fn Trip.pair_starting(self, with_proposer: Bool) -> (Who, Who) {
  if with_proposer { (@proposer, @partner) } else { (@partner, @proposer) }
}

// An approval that's ended before its day is forgotten. Any other waits for its report.
fn Forest.set_trip(edit self, place: Int, trip: Trip, taken: Amounts? = none) {
  standing = @approvals.find_where(it => it.place == place and not it.is_voided)
  match (trip.status, standing) {
    (:approved, _) => @approvals.push(Approval { place, trip })
    (:done, some(at)) => @approvals[at].taken = taken
    (_, some(at)) if @approvals[at].trip.day > @today => _ = @approvals.remove(at)
    (_, some(at)) => @approvals[at].is_voided = true
    else => {}
  }

  @trips[place] = trip
}

fn Forest.cancel_unworkable(edit self) {
  for place, trip in copy @trips {
    if trip.is_live()
        and trip.day >= @today
        and not @can_work(trip.proposer, trip.partner, trip.wood) {
      @set_trip(place, Trip { ..trip, status: :cancelled })
    }
  }
}

// `cancel_unworkable` then cancels them.
fn Forest.close(edit self, wood: Wood) {
  @is_closed[Int(wood)] = true
  for edit trip in @trips {
    if trip.wood == wood and trip.is_live() and trip.day >= @today {
      trip.before_closing = trip.status
    }
  }
}

// Returns the place of each trip that the closing cancelled, and whether it's back.
fn Forest.reopen(edit self, wood: Wood) -> List<(Int, Bool)> {
  @is_closed[Int(wood)] = false
  var told = List<(Int, Bool)>()
  for status in [Status.approved, :agreed, :proposed] {
    for day in 1..=3 {
      for place, trip in copy @trips {
        if trip.wood != wood or trip.day != day or trip.before_closing != status { continue }
        @trips[place].before_closing = none
        back = Trip { ..trip, status, before_closing: none }
        is_back = day > @today and @may_come_back(place, back)
        if is_back { @set_trip(place, back) }
        told.push((place, is_back))
      }
    }
  }

  told
}

fn Forest.may_come_back(self, place: Int, trip: Trip) -> Bool {
  if trip.status is not :proposed {
    return @may_go_ahead(place, Trip { ..trip, status: :agreed })
  }

  @can_work(trip.proposer, trip.partner, trip.wood)
    and not @trips.any(
      it => it.is_live() and it.day == trip.day and it.has(trip.proposer) and it.has(trip.partner)
    )
}

// Everyone is free on the same days, so names settle a tie. The asker's own tools and the plot's
// are the same for each pair, so a partner with fewer tools ties up fewer.
fn Forest.suggested_to(self, asker: Who, wood: Wood) -> List<Text> {
  fitting = Who.all.filter(other => @can_work(asker, other, wood))
  fitting.sorted_by(other => @persons[Int(other)].tools.size).map(other => Text(other.name))
}

// ## The server

data Town { cast: Cast, neighbors: List<Neighbor>, plot_ids: List<Text>, ids: List<Text> = [] }

fn Town.new() -> Town {
  cast = Cast()
  birches = PlotDetails { ..beeches(), name: "Birkenmoos", needs: Kit { tools: [:trailer] } }
  (cilli, dora) = (cast.add("cilli", [:chainsaw, :trailer], [:chainsaw]), cast.add("dora", [], []))
  emil = cast.add_newcomer("emil")
  for untrained in [copy cast.anna, copy dora, copy emil] {
    untrained.client.send(Server.training.submit(:chainsaw, "Module A"))
  }

  Town {
    neighbors: [cast.anna, cast.beni, cilli, dora, emil],
    plot_ids: [cast.plot_id, cast.forester.send(Server.plots.add(birches))],
    cast,
  }
}

fn Town.client(self, who: Who) -> TestClient { @neighbors[Int(who)].client }

fn Town.split(self, trip: Trip, amounts: Amounts) -> Split {
  (proposer, partner) = (@neighbors[Int(trip.proposer)].id, @neighbors[Int(trip.partner)].id)
  Split(proposer, amounts.proposer, partner, amounts.partner)
}

fn offer_of(day: Int, shares: Amounts) -> Offer {
  offer(day, shares: (shares.proposer, shares.partner))
}

fn propose(edit town: Town, edit forest: Forest, trip: Trip) {
  (plot_id, partner_id) = (town.plot_ids[Int(trip.wood)], town.neighbors[Int(trip.partner)].id)
  call = Server.planning.propose(
    plot_id,
    partner_id,
    offer_of(trip.day, trip.shares),
    at_price(price: trip.price),
  )
  if forest.may_go_ahead(forest.trips.size, trip) {
    town.ids.push(town.client(trip.proposer).send(call))
    forest.trips.push(trip)
  } else {
    is_waiting = not forest.persons[Int(trip.proposer)].is_admitted
    expect town.client(trip.proposer).send(call) fails e
      and (e.kind is :invalid | :signed_out or (is_waiting and e.kind is :forbidden))
  }
}

fn step(town: Town, edit forest: Forest, drawn: Place, action: Action) {
  place = drawn % forest.trips.size
  (trip, seen, forester) =
    (forest.trips[place], town.cast.seen(town.ids[place]), town.cast.forester)
  reply = match action {
    :accept(_) => town.client(trip.partner).post_call(Server.planning.accept(seen))
    :approve(_) => forester.post_call(Server.planning.approve(seen))
    :suggest(_, is_by_proposer, day, shares) => town.client(trip.pair_starting(is_by_proposer).0)
      .post_call(
        Server.planning.suggest(
          seen,
          offer_of(day, shares),
          at_price(price: forest.prices[Int(trip.wood)]),
        )
      )
    :call_off(_) => forester.post_call(Server.planning.call_off(seen, "Storm"))
    :report_back(_, taken) =>
      forester.post_call(Server.planning.report_back(seen, town.split(trip, taken)))
    else => never
  }

  if forest.stepped(place, action) is some(changed) {
    expect reply.status() == 200
    forest.set_trip(
      place,
      changed,
      taken: if action is :report_back(_, taken) { taken } else { none },
    )
  } else {
    expect reply.status() is 400 | 401 | 403
  }
}

// Reports one of the voided approvals, which may have been reported already.
fn report_voided_day(town: Town, edit forest: Forest, drawn: Place, taken: Amounts) {
  voided =
    List.filled_by(forest.approvals.size, at => at).filter(at => forest.approvals[at].is_voided)
  if voided.is_empty() { return }

  at = voided[drawn % voided.size]
  approval = copy forest.approvals[at]
  earlier = forest.approvals[..at].count(it => it.place == approval.place)
  call = Server.reports.report_voided_day(
    town.ids[approval.place],
    earlier,
    town.split(approval.trip, taken),
  )
  expect town.cast.forester.post_call(call).status()
    == if approval.taken is none { 200 } else { 403 }
  if approval.taken is none { forest.approvals[at].taken = taken }
}

fn correct(town: Town, edit forest: Forest, drawn: Place, taken: Amounts) {
  reported = List
    .filled_by(forest.approvals.size, at => at)
    .filter(at => forest.approvals[at].taken is not none)
  if reported.is_empty() { return }

  at = reported[drawn % reported.size]
  approval = copy forest.approvals[at]
  earlier = forest.approvals[..at].count(it => it.place == approval.place and it.taken is not none)
  seen =
    Seen.of(town.cast.forester.send(Server.outings.one(town.ids[approval.place])).reports[earlier])
  call = Server.reports.correct(seen, town.split(approval.trip, taken), "Slip")
  expect town.cast.forester.post_call(call).status()
    == if approval.taken == taken { 400 } else { 200 }
  forest.approvals[at].taken = taken
}

fn save_plot(town: Town, forest: Forest, wood: Wood) {
  on_plot = Cast { ..town.cast, plot_id: town.plot_ids[Int(wood)] }
  on_plot.edit_plot(steres: forest.amounts[Int(wood)], price: forest.prices[Int(wood)])
}

fn set_closed(town: Town, edit forest: Forest, wood: Wood, is_closed: Bool) {
  seen = Seen.of(forest.switches[Int(wood)])
  told = town.cast.forester.send(Server.plots.set_closed(town.plot_ids[Int(wood)], is_closed, seen))
  was_closed = forest.is_closed[Int(wood)]
  if is_closed != was_closed { forest.switches[Int(wood)] += 1 }
  if is_closed and not was_closed { forest.close(wood) }
  if is_closed or not was_closed {
    expect told is none
    return
  }

  expected = forest.reopen(wood).map(((place, is_back)) => (copy town.ids[place], is_back))
  expect (told else never).map(it => (copy it.id, it.obstacle is none)).sorted()
    == expected.sorted()
}

fn act(edit town: Town, edit forest: Forest, action: Action) {
  forester = copy town.cast.forester
  match action {
    :propose(proposer, partner, wood, day, shares) => {
      trip = Trip { proposer, partner, wood, day, shares, price: forest.prices[Int(wood)] }
      propose(edit town, edit forest, trip)
    }
    :accept(place)
      | :approve(place)
      | :suggest(place, _, _, _)
      | :call_off(place)
      | :report_back(place, _) => step(town, edit forest, place, action)
    :report_voided_day(drawn, taken) => report_voided_day(town, edit forest, drawn, taken)
    :correct(drawn, taken) => correct(town, edit forest, drawn, taken)
    :set_amount(wood, few) => {
      forest.amounts[Int(wood)] = few * 4
      save_plot(town, forest, wood)
    }
    :raise_price(wood) => {
      forest.prices[Int(wood)] += 1.05
      save_plot(town, forest, wood)
    }
    :admit_emil => {
      edit emil = forest.persons[Int(Who.emil)]
      seen = Seen.of(Applicant { id: town.neighbors[Int(Who.emil)].id, name: "emil" })
      is_waiting = not emil.is_admitted and not emil.is_disabled
      expect forester.post_call(Server.admission.admit(seen)).status()
        == if is_waiting { 200 } else { 400 }
      if is_waiting { emil.is_admitted = true }
    }
    :set_tools(who, has_saw, has_trailer) => if not forest.persons[Int(who)].is_disabled {
      tools = [Tool.chainsaw, :trailer].filter(tool => if tool is :chainsaw {
        has_saw
      } else {
        has_trailer
      })

      town.neighbors[Int(who)].set_tools(tools)
      forest.persons[Int(who)].tools = tools
    }
    :toggle_training(who) => {
      edit person = forest.persons[Int(who)]
      seen = Seen.of(
        forester.send(Server.training.to_review()).first_where(it => it.name == who.name) else never
      )
      reply = forester.post_call(
        if person.is_trained {
          Server.training.refuse(seen, "Forged")
        } else {
          Server.training.verify(seen)
        }
      )
      expect reply.status() == if person.is_admitted { 200 } else { 400 }
      if person.is_admitted { person.is_trained = not person.is_trained }
    }
    :toggle_disabled(who) => {
      edit person = forest.persons[Int(who)]
      person.is_disabled = not person.is_disabled
      forester.send(Server.people.set_disabled(town.neighbors[Int(who)].id, person.is_disabled))
      if not person.is_disabled { town.neighbors[Int(who)].client = signed_in(who.name) }
    }
    :toggle_closed(wood) => set_closed(town, edit forest, wood, not forest.is_closed[Int(wood)])
    :set_closed(wood, is_closed) => set_closed(town, edit forest, wood, is_closed)
    :set_closed_late(wood, is_closed, missed) => {
      seen = Seen.of(forest.switches[Int(wood)] - missed)
      reply = forester.post_call(Server.plots.set_closed(town.plot_ids[Int(wood)], is_closed, seen))
      expect reply.contains("changed_elsewhere") == (is_closed != forest.is_closed[Int(wood)])
    }
    :next_day => if forest.today < 4 {
      move_clock(24h)
      forest.today += 1
    }
  }

  forest.cancel_unworkable()
}

fn expect_agreement(town: Town, forest: Forest) {
  listed = town.cast.forester.send(Server.outings.list())
  expect listed.size == forest.trips.size
  for place, trip in forest.trips {
    shown = listed.first_where(it => it.terms.id == town.ids[place]) else never
    expect (shown.terms.status, shown.terms.day) == (trip.status, march(trip.day))
    expect shown.proposer == trip.proposer.name and shown.partner == trip.partner.name
    expect shown.terms.shares == town.split(trip, trip.shares) and shown.terms.price == trip.price

    var on_desk = shown.unreported.map(it => (it.day, it.stage is :overdue))
    if shown.steps.has(:report_back) { on_desk.push((shown.terms.day, shown.stage is :overdue)) }
    due = forest.approvals.filter(
      it => it.place == place and it.trip.day <= forest.today and it.taken is none
    )
    expect on_desk == due.map(it => (march(it.trip.day), it.trip.day < forest.today))
  }
}

fn expect_wood(town: Town, forest: Forest, wood: Wood) {
  (plot_id, left, held) = (town.plot_ids[Int(wood)], forest.left(wood), forest.held(wood))
  plot = town.cast.forester.send(Server.plots.one(plot_id))
  expect (plot.steres_left, plot.steres_free) == (left, max(0, left - held))
  short = town.cast.forester.send(Server.plots.short()).filter(it => it.id == plot_id)
  expect short.map(it => it.shortfall) == if held > left { [held - left] } else { [] }
}

// Someone's lines in the book, as each one's day, Ster and amount.
fn Forest.lines_of(self, who: Who, first: Int, last: Int) -> List<(Int, Int, Euros)> {
  var lines = List<(Int, Int, Euros)>()
  for it in @approvals.sorted_by(approval => (approval.trip.day, approval.place)) {
    steres = it.taken?.of_person(it.trip, who) else 0
    if steres > 0 and first <= it.trip.day <= last {
      lines.push((it.trip.day, steres, it.trip.price * steres))
    }
  }

  lines
}

fn expect_book(reader: TestClient, forest: Forest, shown: [Who], first: Int, last: Int) {
  book = reader.send(Server.book.between(march(first), march(last)))
  billed = shown.filter(who => not forest.lines_of(who, first, last).is_empty())
  expect book.accounts.map(it => copy it.name) == billed.map(who => Text(who.name))
  for i, account in book.accounts {
    lines = forest.lines_of(billed[i], first, last)
    expect account.lines.map(it => (Int(it.day.day), Int(it.steres), it.amount)) == lines
    expect (account.total.steres, account.total.amount)
      == (lines.sum(it => it.1), lines.sum(it => it.2))
  }

  all = billed.flat_map(who => forest.lines_of(who, first, last))
  expect (book.total.steres, book.total.amount) == (all.sum(it => it.1), all.sum(it => it.2))
}

fn expect_suggestions(town: Town, forest: Forest, asker: Who, wood: Wood) {
  if forest.persons[Int(asker)].is_disabled { return }
  search = town.client(asker).send(Server.partners.search(town.plot_ids[Int(wood)]))
  expect (search is none)
    == (forest.is_closed[Int(wood)] or not forest.persons[Int(asker)].is_admitted)
  expect (search?.partners else []).map(it => copy it.name) == forest.suggested_to(asker, wood)
}

// Chance seldom gets an outing this far, so each run starts with one at each stage, and with a
// voided day and a report.
const one_and_none = Amounts { proposer: 1, partner: 0 }
const two_and_one = Amounts { proposer: 2, partner: 1 }

const opening: List<Action> = [
  :propose(:anna, :beni, :beeches, 1, one_and_none),
  :accept(0),
  :approve(0),
  :suggest(0, true, 3, one_and_none),
  :raise_price(:beeches),
  :suggest(0, false, 1, two_and_one),
  :accept(0),
  :approve(0),
  :propose(:cilli, :dora, :beeches, 2, two_and_one),
  :accept(1),
  :propose(:beni, :anna, :birches, 2, two_and_one),
  :propose(:dora, :anna, :birches, 2, one_and_none),
  :propose(:cilli, :dora, :birches, 1, one_and_none),
  :accept(4),
  :approve(4),
  :report_back(4, two_and_one),
]

test "the server agrees with a plain model of the rules" (actions: Actions) with scenarios {
  set_time_limit(5m)
  expect_same_after(actions)
}

type FewActions = List<Action> where it.size <= 6

// Chance seldom reopens a plot that had outings for later days.
test "the server agrees with the model whatever happens while a plot is closed" (
  wood: Wood,
  meanwhile: FewActions,
) with scenarios {
  set_time_limit(5m)
  planned: List<Action> = [
    :propose(:anna, :beni, :beeches, 3, two_and_one),
    :accept(5),
    :approve(5),
    :accept(2),
    :propose(:dora, :cilli, :birches, 3, two_and_one),
    :set_closed(wood, true),
  ]
  expect_same_after(planned + meanwhile + [:set_closed(wood, false)])
}

fn expect_same_after(actions: List<Action>) {
  play(() => {
    var town = Town(), forest = Forest {}
    for action in opening + actions {
      act(edit town, edit forest, action)
      expect_agreement(town, forest)
      for wood in Wood.all { expect_wood(town, forest, wood) }
    }

    for (first, last) in [(1, 3), (1, 1), (2, 3)] {
      expect_book(town.cast.forester, forest, Who.all, first, last)
    }

    for asker in Who.all {
      if not forest.persons[Int(asker)].is_disabled {
        expect_book(town.client(asker), forest, [asker], 1, 3)
      }

      for wood in Wood.all { expect_suggestions(town, forest, asker, wood) }
    }
  })
}
