// These tests break each rule in `State.rules` on purpose, in its order. The mutations never do, so
// nothing else would notice if a rule were weakened or removed.
import clock { FakeRandom }
import /share/wood { Haul, Split, Steres }
import ./fixtures/cast { beeches, march }
import ./rows/outing { Status }
import ./rows/plot { PlotDetails }
import ./rows/report { Report }
import ./rows/resident { Profile }
import ./rows/voided_day { Voiding }

// Anna, Beni, Cilli and Dora have accounts, whose ids are the same each time.
fn sample_accounts() -> members.Members {
  var tx = saved_state.fake_tx("", Moment.epoch())
  with Random = FakeRandom() {
    for name in ["anna", "beni", "cilli", "dora"] {
      _ = members.add_account(
        edit tx,
        "{name}@example.com",
        members.no_password(),
        database,
      ) catch _ {
        never
      }
    }
  }

  tx.members
}

fn anna() -> Text { copy sample_accounts().list().items[0].id }
fn beni() -> Text { copy sample_accounts().list().items[1].id }
fn cilli() -> Text { copy sample_accounts().list().items[2].id }
fn dora() -> Text { copy sample_accounts().list().items[3].id }

// Anna and Beni cover the plot between them. Dora is waiting to be admitted.
fn sample_state() -> State {
  var sample = State {}
  for id in [anna(), beni(), cilli(), dora()] { sample.names.put(id, "Someone") }
  sample.waiting.put(dora(), joiner(dora()))
  sample.plots.put("beeches", Plot { details: beeches() })
  sample.residents.put(anna(), Resident { profile: Profile { tools: [:trailer] } })
  sample.residents.put(beni(), Resident {
    profile: Profile { tools: [:chainsaw] },
    verified: [:chainsaw],
  })

  sample.residents.put("medic", Resident { verified: [:first_aid] })
  for status in Status.all { sample.outings.put(status.name, outing_that_is(status)) }
  sample.outings.put("yesterday", Outing { ..outing_that_is(:agreed), day: march(1) })
  sample.entries.put(("agreed", "1"), entry_by(beni()))
  sample
}

fn joiner(id: Str) -> Private<Joiner> {
  Private(id, Joiner { email: "someone@example.com", joined: Moment.epoch() })
}

fn entry_by(author_id: Str) -> Private<Entry> {
  Private("agreed", Entry { at: Moment.epoch(), author_id, event: :agreed })
}

// Each has a day of its own.
fn outing_that_is(status: Status) -> Outing {
  Outing {
    plot_id: "beeches",
    day: march(10 + Int(status)),
    proposer_id: anna(),
    partner_id: beni(),
    status,
    shares: Split(anna(), 1, beni(), 0),
    price: 32.50,
  }
}

// Returns whether the rules let someone make this edit on March 2.
fn is_allowed(user_id: Str, role: Role, make_edit: fn(edit State)) -> Bool {
  is_allowed_in(sample_tx(user_id, role), make_edit)
}

fn sample_tx(user_id: Str, role: Role) -> saved_state.Tx {
  var tx = saved_state.fake_tx(user_id, march(2).start_of_day(), role.rank())
  tx.members = sample_accounts()
  tx
}

fn is_allowed_in(
  take tx: saved_state.Tx,
  also_saved: [Outing] = [],
  more_entries: Int = 0,
  make_edit: fn(edit State),
) -> Bool {
  var before = sample_state()
  for number, outing in also_saved { before.outings.put("earlier {number}", outing) }
  for number in 0..more_entries {
    before.entries.put(("agreed", "0 {number}"), entry_by(beni()))
  }

  var after = copy before

  // The edit is counted as it should be, unless it saves another tally.
  after.tallies.put(tx.user_id, Tally { day: march(2), proposals: 1, messages: 1 })
  make_edit(edit after)
  saved_state.run_rules(before, after, edit tx)
  tx.broken_rule is none
}

// ## Admission

test "whoever joins by themselves has to wait" {
  waits = each(true, false)
  is_saved = is_allowed("emil", :resident, db => {
    db.names.put("emil", "Emil")
    if waits { db.waiting.put("emil", joiner("emil")) }
  })

  expect is_saved == waits
  expect is_allowed("franz", :forester, db => db.names.put("emil", "Emil"))
}

test "only a forester admits someone, and that isn't taken back" {
  expect is_allowed("franz", :forester, db => db.waiting.remove(dora()))
  expect not is_allowed(each(anna(), dora()), :resident, db => db.waiting.remove(dora()))
  (caller, role) = each((anna(), Role.resident), ("franz", :forester))
  expect not is_allowed(caller, role, db => db.waiting.put(anna(), joiner(anna())))
}

test "nobody is put on an outing until they're admitted" {
  (is_admitted, is_asked) = (each(true, false), each(true, false))
  (proposer_id, partner_id) = if is_asked { (beni(), dora()) } else { (dora(), beni()) }
  var before = sample_state(), tx = sample_tx(proposer_id, :resident)
  before.residents.put(dora(), before.resident(anna()))
  if is_admitted { before.waiting.remove(dora()) }
  var after = copy before
  after.tallies.put(proposer_id, Tally { day: march(2), proposals: 1 })
  after.outings.put("new", proposal_between(proposer_id, partner_id))
  saved_state.run_rules(before, after, edit tx)
  expect (tx.broken_rule is none) == is_admitted
}

test "nobody has training verified until they're admitted" {
  is_admitted = each(true, false)
  is_saved = is_allowed("franz", :forester, db => {
    if is_admitted { db.waiting.remove(dora()) }
    db.residents.put(dora(), Resident { verified: [:winch] })
  })

  expect is_saved == is_admitted
}

// ## Accounts

test "only a forester sets a name, apart from one's own before being admitted" {
  (caller, owner) = (each(anna(), beni(), dora()), each(anna(), dora()))
  expect is_allowed(caller, :resident, db => db.names.put(owner, "Karl"))
    == (caller == dora() and owner == dora())
  expect not is_allowed(anna(), :resident, db => db.names.remove(anna()))
  expect is_allowed("franz", :forester, db => db.names.put(anna(), "Anna"))
}

test "only a forester shuts someone out or lets them back in" {
  excluded = Resident { ..sample_state().resident("medic"), is_excluded: true }
  expect is_allowed("franz", :forester, db => db.residents.put("medic", excluded))
  expect not is_allowed("medic", :resident, db => db.residents.put("medic", excluded))
}

// A forester's change, which has just put an end to Beni's part.
fn without_beni(how: Str) -> saved_state.Tx {
  var tx = sample_tx("franz", :forester)
  match how {
    "disabled" => members.disable(edit tx, beni(), members.allowed_by_app(), database)
    "promoted" =>
      members.set_role(edit tx, beni(), Role.forester.rank(), members.allowed_by_app(), database)
    else => members.remove_account(edit tx, beni(), members.allowed_by_app(), database)
  }

  tx
}

test "someone is only shut out or let back in as their account says" {
  (tx, id) = (without_beni(each("disabled", "promoted", "removed")), each(anna(), beni()))
  is_saved = is_allowed_in(tx, db => {
    _ = db.residents.update(id, saved => { saved.is_excluded = true })
    for status in [Status.proposed, :agreed, :approved] {
      db.outings.put(status.name, Outing { ..outing_that_is(status), status: :cancelled })
    }
  })

  expect is_saved == (id == beni())
}

// ## Kits

test "only a resident changes their own tools and details" {
  changed = Resident { profile: Profile { tools: [:trailer, :winch] } }
  expect is_allowed(anna(), :resident, db => db.residents.put(anna(), changed))
  expect not is_allowed(beni(), each(:resident, :forester), db => db.residents.put(anna(), changed))
}

test "only a forester verifies training or takes that back, and never their own" {
  id = each(anna(), "medic")
  changed = Resident {
    ..sample_state().resident(id),
    verified: if id == anna() { [:winch] } else { [] },
  }

  expect is_allowed("franz", :forester, db => db.residents.put(id, changed))
  expect not is_allowed(each(anna(), "medic", ""), :resident, db => db.residents.put(id, changed))
  expect not is_allowed(id, :forester, db => db.residents.put(id, changed))
}

test "only their own change or verified training has a new resident suggested" {
  listed = Resident { is_new: false }
  expect is_allowed(cilli(), :resident, db => db.residents.put(cilli(), listed))
  expect not is_allowed("franz", :forester, db => db.residents.put(cilli(), listed))
  trained = Resident { ..listed, verified: [:winch] }
  expect is_allowed("franz", :forester, db => db.residents.put(cilli(), trained))
}

// ## Private rows

test "only its owner changes a phone number" {
  (caller, number) = (each(anna(), "franz"), Phone("112"))
  expect is_allowed(caller, :forester, db => db.phones.put(anna(), Private(anna(), number)))
    == (caller == anna())
}

test "only its owner or a forester changes a certificate" {
  row = Private(anna(), Certificate { course: :winch, evidence: "Kelheim", sent: Moment.epoch() })
  expect is_allowed(anna(), :resident, db => db.certificates.put((anna(), "winch"), row))
  expect not is_allowed(beni(), :resident, db => db.certificates.put((anna(), "winch"), row))
}

test "a private row belongs to the person or the outing that it's filed under" {
  certificate = Certificate { course: :winch, evidence: "Kelheim", sent: Moment.epoch() }
  expect not is_allowed(anna(), :resident, db => match each("phone", "certificate", "entry") {
    "phone" => db.phones.put(anna(), Private(beni(), Phone("112")))
    "certificate" => db.certificates.put((anna(), "winch"), Private(beni(), certificate))
    else => db.entries.put(("proposed", "1"), entry_by(anna()))
  })

  expect not is_allowed("emil", :resident, db => db.waiting.put("emil", joiner(beni())))
}

// ## Plots

test "only a forester lists or changes a plot, and none is removed" {
  (id, renamed) =
    (each("beeches", "new"), Plot { details: PlotDetails { ..beeches(), name: "Oaks" } })
  expect is_allowed("franz", :forester, db => db.plots.put(id, renamed))
  expect not is_allowed(anna(), :resident, db => db.plots.put(id, renamed))
  expect not is_allowed("franz", :forester, db => db.plots.remove("beeches"))
}

const open_statuses: List<Status> = [:proposed, :agreed, :approved]

// Closes the plot as it should be done.
fn close(edit db: State) {
  db.plots.put("beeches", Plot { details: beeches(), is_closed: true, switches: 1 })
  for status in open_statuses {
    db.outings.put(status.name, Outing { ..outing_that_is(status), status: :cancelled })
    db.shelved.put(status.name, status)
  }
}

fn reopen(edit db: State) {
  db.plots.put("beeches", Plot { details: beeches(), switches: 2 })
  for status in open_statuses { db.shelved.remove(status.name) }
}

// Returns whether the rules let a forester make this edit once the plot has been closed.
fn is_allowed_when_closed(today: Int = 2, make_edit: fn(edit State)) -> Bool {
  var before = sample_state()
  var tx = saved_state.fake_tx("franz", march(today).start_of_day(), Role.forester.rank())
  tx.members = sample_accounts()
  close(edit before)
  var after = copy before
  make_edit(edit after)
  saved_state.run_rules(before, after, edit tx)
  tx.broken_rule is none
}

test "each closing and reopening is counted, and nothing else is" {
  switches = each(0, 1, 2)
  is_closing_saved = is_allowed("franz", :forester, db => {
    close(edit db)
    set_switches(edit db, switches)
  })

  is_reopening_saved = is_allowed_when_closed(db => {
    reopen(edit db)
    set_switches(edit db, switches)
  })

  expect is_closing_saved == (switches > 0) and is_reopening_saved == (switches > 1)
  expect is_allowed_when_closed(db => set_switches(edit db, switches)) == (switches == 1)
}

fn set_switches(edit db: State, switches: Int) {
  _ = db.plots.update("beeches", plot => { plot.switches = switches })
}

test "a closing shelves just the outings that it cancels, as they stood" {
  slip = each("none", "left out", "further along", "called off", "expired", "made up")
  is_saved = is_allowed("franz", :forester, db => {
    close(edit db)
    match slip {
      "left out" => db.shelved.remove("agreed")
      "further along" => db.shelved.put("agreed", :approved)
      "called off" => db.shelved.put("cancelled", each(:approved, :cancelled))
      "expired" => db.shelved.put("yesterday", :agreed)
      "made up" => db.shelved.put("new", :proposed)
      else => {}
    }
  })

  expect is_saved == (slip == "none")
}

test "nothing but a closing shelves an outing" {
  expect not is_allowed("franz", :forester, db => {
    db.outings.put("agreed", Outing { ..outing_that_is(:agreed), status: :cancelled })
    db.shelved.put("agreed", :agreed)
  })

  expect not is_allowed_when_closed(db => db.shelved.put(each("agreed", "cancelled"), :approved))
}

test "an outing is shelved until its plot reopens, and no longer" {
  expect is_allowed_when_closed(db => reopen(edit db))
  expect not is_allowed_when_closed(db => db.shelved.remove("agreed"))
  expect not is_allowed_when_closed(db => {
    reopen(edit db)
    db.shelved.put("agreed", :agreed)
  })
}

test "only its plot's reopening brings an outing back, and just as it was shelved" {
  (was, status) = (each(Status.all), each(open_statuses))
  back = Outing { ..outing_that_is(was), status }
  expect is_allowed_when_closed(db => {
    reopen(edit db)
    db.outings.put(was.name, back)
  }) == (status == was)

  expect not is_allowed_when_closed(db => db.outings.put(was.name, back))
}

test "an outing doesn't come back with another day, other shares or another price" {
  stood = outing_that_is(each(open_statuses))
  back = each(
    Outing { ..stood, day: march(25) },
    Outing { ..stood, shares: Split(anna(), 0, beni(), 1) },
    Outing { ..stood, price: 35 },
  )
  expect not is_allowed_when_closed(db => {
    reopen(edit db)
    db.outings.put(stood.status.name, back)
  })
}

test "an outing only comes back for a day after today" {
  (stood, days_ahead) = (outing_that_is(each(open_statuses)), each(-1, 0, 1))
  is_saved = is_allowed_when_closed(today: stood.day.day - days_ahead, db => {
    reopen(edit db)
    db.outings.put(stood.status.name, stood)
  })

  expect is_saved == (days_ahead == 1)
}

// ## Who takes each step

fn may_save(user_id: Str, role: Role, id: Str, outing: Outing) -> Bool {
  is_allowed(user_id, role, db => db.outings.put(id, outing))
}

fn may_move(user_id: Str, role: Role, from: Status, to: Status) -> Bool {
  may_save(user_id, role, from.name, Outing { ..outing_that_is(from), status: to })
}

// Anna's to Beni, on a day that has no other outing.
fn new_proposal() -> Outing { Outing { ..outing_that_is(:proposed), day: march(31) } }

fn proposal_between(proposer_id: Str, partner_id: Str) -> Outing {
  Outing { ..new_proposal(), proposer_id, partner_id, shares: Split(proposer_id, 1, partner_id, 0) }
}

test "nobody works alone, even with all that the plot takes" {
  partner_id = each(anna(), beni())
  is_saved = is_allowed(beni(), :resident, db => {
    _ = db.residents.update(beni(), beni => beni.profile.tools.push(:trailer))
    db.outings.put("new", proposal_between(beni(), partner_id))
  })

  expect is_saved == (partner_id == anna())
}

test "an outing keeps its pair and plot, and only they or a forester change it, until it has ended" {
  expect may_move(beni(), :resident, :approved, :cancelled)
  expect not may_move(cilli(), :resident, :approved, :cancelled)
  expect not may_move(anna(), :resident, :cancelled, :proposed)
  expect not may_save(anna(), :resident, "agreed", Outing {
    ..outing_that_is(:cancelled),
    partner_id: cilli(),
  })

  expect not is_allowed("franz", :forester, db => db.outings.remove("agreed"))
}

test "nobody can make up an outing that has already ended" {
  ended = Outing {
    ..new_proposal(),
    status: each(:declined, :rejected, :cancelled),
    report: report_of(9),
  }

  expect not may_save(each(anna(), cilli()), each(:resident, :forester), "new", ended)
}

test "one resident proposes, and only the other can agree, to the day that was proposed" {
  caller = each(anna(), beni(), cilli())
  expect may_save(caller, :resident, "new", new_proposal()) == (caller == anna())
  expect may_move(caller, :resident, :proposed, :agreed) == (caller == beni())
  expect not may_move("franz", :forester, :proposed, :agreed)
  another_day = Outing { ..outing_that_is(:agreed), day: march(25) }
  expect not may_save(caller, :resident, each("new", "proposed", "agreed"), another_day)
}

test "each proposal has shares for its pair, and the plot's price" {
  shares: Split? = each(
    none,
    Split(anna(), 0, beni(), 0),
    Split(anna(), 1, cilli(), 1),
    Split(anna(), 1, anna(), 1),
  )
  expect not may_save(anna(), :resident, "new", Outing { ..new_proposal(), shares })
  expect not may_save(anna(), :resident, "new", Outing { ..new_proposal(), price: 32.49 })
  expect may_save(anna(), :resident, "new", Outing {
    ..new_proposal(),
    shares: Split(anna(), 0, beni(), 1),
  })
}

test "no later step changes the shares or the price that were proposed" {
  (caller, role, from, to) = each(
    (beni(), Role.resident, Status.proposed, Status.agreed),
    ("franz", Role.forester, Status.agreed, Status.approved),
    (anna(), Role.resident, Status.approved, Status.cancelled),
  )
  moved = Outing { ..outing_that_is(from), status: to }
  expect may_save(caller, role, from.name, moved)
  expect not may_save(caller, role, from.name, Outing { ..moved, price: 35 })
  expect not may_save(caller, role, from.name, Outing {
    ..moved,
    shares: Split(anna(), 0, beni(), 1),
  })
}

test "only a forester approves an outing, only as it was agreed, and never their own" {
  expect may_move("franz", :forester, :agreed, :approved)
  expect not may_move(anna(), each(:resident, :forester), :agreed, :approved)
  expect not may_move("franz", :forester, :proposed, :approved)
  expect not may_move(anna(), :resident, :agreed, :done)
  another_day = Outing { ..outing_that_is(:approved), day: march(25) }
  expect not may_save("franz", :forester, each("new", "agreed", "approved"), another_day)
}

// ## Which outings can go ahead

test "an outing only goes ahead if both have a resident's account that isn't disabled" {
  tx = without_beni(each("disabled", "promoted", "removed"))
  changed = Outing { ..outing_that_is(:agreed), status: each(:approved, :cancelled) }
  expect is_allowed_in(tx, db => db.outings.put("agreed", changed))
    == (changed.status is :cancelled)
}

test "an outing doesn't go ahead once its day has passed, or on a plot that it doesn't cover" {
  expect not may_save("franz", :forester, "yesterday", Outing {
    ..outing_that_is(:approved),
    day: march(1),
  })

  expect not may_save(anna(), :resident, "new", proposal_between(anna(), cilli()))
}

test "a coming outing doesn't stand once it's unworkable" {
  expect not is_allowed(anna(), :resident, db => db.residents.put(anna(), Resident {}))
  closed = Plot { details: beeches(), is_closed: true, switches: 1 }
  expect not is_allowed("franz", :forester, db => db.plots.put("beeches", closed))

  // Training can only be taken back together with every outing that depends on it.
  left = each("none", "proposed", "agreed", "approved")
  is_saved = is_allowed("franz", :forester, db => {
    _ = db.residents.update(beni(), saved => saved.verified.clear())
    for status in [Status.proposed, :agreed, :approved] {
      if status.name == left { continue }
      db.outings.put(status.name, Outing { ..outing_that_is(status), status: :cancelled })
    }
  })

  expect is_saved == (left == "none")
}

test "nobody is booked twice on one day, and a plot has one pair a day" {
  proposal = outing_that_is(:proposed)
  others = Outing {
    ..proposal,
    plot_id: "oaks",
    proposer_id: "dora",
    partner_id: "emil",
    status: :done,
  }

  (rival, is_apart) = each(
    (copy others, true),
    (Outing { ..others, plot_id: "beeches" }, false),
    (Outing { ..others, partner_id: anna() }, false),
    (Outing { ..others, proposer_id: beni() }, false),
    (Outing { ..others, plot_id: "beeches", day: march(9) }, true),
    (Outing { ..others, plot_id: "beeches", status: :cancelled }, true),
  )
  is_saved = is_allowed_in(sample_tx(beni(), :resident), also_saved: [rival], db => {
    db.outings.put("proposed", Outing { ..proposal, status: :agreed })
  })

  expect is_saved == is_apart
}

test "the store won't book a person or a plot twice on one day" {
  (outings, agreed) = (sample_state().outings, outing_that_is(:agreed))
  others = Outing { ..agreed, plot_id: "oaks", proposer_id: cilli(), partner_id: "dora" }
  expect not outings.has_conflict("new", others)
  expect outings.has_conflict("new", Outing { ..others, plot_id: "beeches" })
  expect outings.has_conflict("new", Outing { ..others, partner_id: anna() })
  expect outings.has_conflict("new", Outing { ..others, proposer_id: beni() })
}

test "nothing is agreed or approved that leaves a plot holding more wood than it has left" {
  // Apart from the rival, the sample holds 2 of its 10 Ster. Yesterday's agreement has expired.
  (caller, role, from, to, room) = each(
    (beni(), Role.resident, Status.proposed, Status.agreed, 7),
    ("franz", Role.forester, Status.agreed, Status.approved, 8),
  )
  (steres, status) = (each<Steres>(7, 8, 9), each(Status.proposed, :agreed, :approved, :done))
  rival = Outing {
    ..new_proposal(),
    status,
    shares: Split(anna(), steres, beni(), 0),
    report: if status is :done { report_of(steres) } else { none },
  }

  is_saved = is_allowed_in(sample_tx(caller, role), also_saved: [rival], db => {
    db.outings.put(from.name, Outing { ..outing_that_is(from), status: to })
  })

  expect is_saved == (status is :proposed or steres <= room)
}

// ## Limits on proposals

test "a pair isn't proposed twice for one day" {
  status = each(Status.all)
  reversed = Outing { ..new_proposal(), proposer_id: beni(), partner_id: anna() }
  earlier = Outing { ..each(new_proposal(), reversed), status }
  is_saved = is_allowed_in(sample_tx(anna(), :resident), also_saved: [earlier], db => {
    db.outings.put("new", new_proposal())
  })

  expect is_saved == (status is :done | :declined | :rejected | :cancelled)
}

test "nobody makes an eleventh unanswered proposal" {
  // The sample has one already, and one for March 1 has expired.
  (more, day, is_room) = each((8, 2, true), (9, 2, false), (9, 1, true))
  earlier = List.filled(more, Outing { ..new_proposal(), day: march(day) })
  is_saved = is_allowed_in(sample_tx(anna(), :resident), also_saved: earlier, db => {
    db.outings.put("new", new_proposal())
  })

  expect is_saved == is_room
}

// ## Reports

fn report_of(steres: Steres) -> Report {
  Report { haul: :divided(Split(anna(), steres, beni(), 0)) }
}

fn voided(day: Int, hauled: Steres? = none) -> VoidedDay {
  VoidedDay { day: march(day), how: :called_off, report: hauled.map(report_of) }
}

// It's March 2, and the outing "out" is approved for `day`. It has an unreported day and a reported
// one from before.
fn is_allowed_when_out(user_id: Str, role: Role, day: Int, make_edit: fn(edit State)) -> Bool {
  var before = sample_state(), tx = sample_tx(user_id, role)
  before.outings.remove("yesterday")
  before.outings.put("out", Outing { ..outing_that_is(:approved), day: march(day) })
  before.voided_days.put("out", [voided(1), voided(1, hauled: 3)])
  var after = copy before
  make_edit(edit after)
  saved_state.run_rules(before, after, edit tx)
  tx.broken_rule is none
}

test "once an approved day has come, it's either reported or kept for a report" {
  (day, how) = (each(1, 2, 3), each(Voiding.all))
  right = VoidedDay { day: march(day), how, shares: Split(anna(), 1, beni(), 0), price: 32.50 }
  added: List<VoidedDay> = each(
    [],
    [copy right],
    [copy right, copy right],
    [VoidedDay { ..right, day: march(9) }],
    [VoidedDay { ..right, how: if how is :moved { :called_off } else { :moved } }],
    [VoidedDay { ..right, report: report_of(0) }],
    [VoidedDay { ..right, shares: none }],
    [VoidedDay { ..right, price: 35 }],
  )
  is_saved = is_allowed_when_out(anna(), :resident, day, db => {
    db.tallies.put(anna(), Tally { day: march(2), proposals: 1 })
    cancelled = Outing { ..outing_that_is(:cancelled), day: march(day) }
    db.outings.put("out", if how is :moved { new_proposal() } else { cancelled })
    if not added.is_empty() { db.voided_days.put("out", db.voided_days_of("out") + added) }
  })

  expect is_saved == if day <= 2 { added == [right] } else { added.is_empty() }
}

test "a voided day only changes by one report from its pair or a forester" {
  (caller, role) = each((beni(), Role.resident), (cilli(), Role.resident), ("franz", :forester))
  (first, second) = (voided(1), voided(1, hauled: 3))
  reported: List<VoidedDay> = [voided(1, hauled: 0), copy second]
  changed: List<VoidedDay> = each(
    copy reported,
    [copy second],
    [copy first, voided(1)],
    [copy first, voided(1, hauled: 4)],
    [voided(1, hauled: 0), voided(1, hauled: 4)],
    [voided(2, hauled: 0), copy second],
    [copy first, copy second, voided(2)],
  )
  expect is_allowed_when_out(caller, role, 2, db => db.voided_days.put("out", changed))
    == (changed == reported and caller != cilli())
  expect not is_allowed_when_out(caller, role, 2, db => db.voided_days.remove("out"))
}

test "an outing is only done once its day has come, and only then has wood" {
  day = each(2, 3)
  done = Outing { ..outing_that_is(:done), day: march(day), report: report_of(4) }
  expect is_allowed_when_out(anna(), :resident, day, db => db.outings.put("out", done))
    == (day == 2)
  expect not may_save(anna(), :resident, "new", Outing { ..new_proposal(), report: report_of(4) })
  expect not may_save(anna(), :resident, "agreed", Outing {
    ..outing_that_is(:cancelled),
    report: report_of(4),
  })
}

test "a report says what each of its pair took, and names nobody else" {
  fair: Haul = :divided(Split(beni(), 1, anna(), 2))
  haul: Haul = each(
    copy fair,
    :undivided(3),
    :divided(Split(anna(), 1, cilli(), 2)),
    :divided(Split(beni(), 1, beni(), 2)),
  )
  done = Outing { ..outing_that_is(:done), day: march(2), report: Report { haul } }
  days: List<VoidedDay> = [VoidedDay { ..voided(1), report: Report { haul } }, voided(1, hauled: 3)]
  expect is_allowed_when_out(anna(), :resident, 2, db => db.outings.put("out", done))
    == (haul == fair)
  expect is_allowed_when_out(anna(), :resident, 2, db => db.voided_days.put("out", days))
    == (haul == fair)
  expect not is_allowed_when_out(anna(), :resident, 2, db => db.outings.put("out", Outing {
    ..done,
    report: none,
  }))
}

// ## Corrections

fn corrected(steres: Steres) -> Report { Report { ..report_of(steres), corrections: 1 } }

test "only a forester who wasn't on an outing corrects its report, which changes nothing else" {
  (caller, role) = each(
    (anna(), Role.resident),
    (anna(), Role.forester),
    (cilli(), Role.resident),
    ("franz", Role.forester),
  )
  done = Outing { ..outing_that_is(:done), day: march(1), report: report_of(40) }
  right = Outing { ..done, report: corrected(4) }
  changed = each(
    copy right,
    Outing { ..done, report: report_of(4) },
    Outing { ..done, report: none },
    Outing { ..right, price: 35 },
    Outing { ..right, day: march(2) },
    Outing { ..right, status: :cancelled },
  )
  var before = sample_state(), tx = sample_tx(caller, role)
  before.outings.remove("yesterday")
  before.outings.put("back", done)
  var after = copy before
  after.outings.put("back", changed)
  saved_state.run_rules(before, after, edit tx)
  expect (tx.broken_rule is none) == (caller == "franz" and changed == right)
}

test "only a forester who wasn't on an outing corrects a voided day's report, and nothing else of it" {
  (caller, role) = each(
    (anna(), Role.resident),
    (anna(), Role.forester),
    (cilli(), Role.resident),
    ("franz", Role.forester),
  )
  right = VoidedDay { ..voided(1), report: corrected(4) }
  changed = each(copy right, VoidedDay { ..right, price: 35 }, VoidedDay { ..right, day: march(2) })
  expect is_allowed_when_out(caller, role, 2, db => db.voided_days.put("out", [voided(1), changed]))
    == (caller == "franz" and changed == right)
}

// ## Histories

test "an outing's history is only added to, in one's own outings" {
  expect is_allowed(anna(), :resident, db => db.entries.put(("agreed", "2"), entry_by(anna())))
  expect not is_allowed(
    cilli(),
    :resident,
    db => db.entries.put(("agreed", "2"), entry_by(cilli())),
  )
  expect not is_allowed("franz", :forester, db => db.entries.remove(("agreed", "1")))
}

test "a history of 300 entries only takes an agreement, an approval, a report, a correction or an ending" {
  // The sample has one entry already.
  (more_entries, status) = (each(298, 299), each(Status.agreed, :proposed, :cancelled))
  is_saved = is_allowed_in(sample_tx(anna(), :resident), more_entries: more_entries, db => {
    db.entries.put(("agreed", "2"), entry_by(anna()))
    if status is not :agreed {
      db.outings.put("agreed", Outing { ..outing_that_is(:agreed), status })
    }
  })

  expect is_saved == (more_entries == 298 or status is :cancelled)
}

// ## Daily limits

test "each proposal and message is counted, and nobody sends more than a day allows" {
  (tally, may_propose, may_write) = each(
    (Tally { day: march(2) }, false, false),
    (Tally { day: march(1), proposals: 1, messages: 1 }, false, false),
    (Tally { day: march(2), proposals: 40 }, true, true),
    (Tally { day: march(2), proposals: 41 }, false, false),
    (Tally { day: march(2), messages: 300 }, false, true),
    (Tally { day: march(2), messages: 301 }, false, false),
  )
  sent = each("proposal", "new day", "message")
  is_saved = is_allowed(anna(), :resident, db => {
    db.tallies.put(anna(), tally)
    match sent {
      "proposal" => db.outings.put("new", new_proposal())
      "new day" => db.outings.put("proposed", new_proposal())
      else => db.entries.put(("agreed", "2"), entry_by(anna()))
    }
  })

  expect is_saved == if sent == "message" { may_write } else { may_propose }
}

test "nothing that someone has sent today is given back" {
  sent = Tally { day: march(2), proposals: 5, messages: 5 }
  (caller, changed, is_kept) = each(
    (anna(), Tally { ..sent, proposals: 6 }, true),
    (beni(), Tally { ..sent, proposals: 6 }, false),
    (anna(), Tally { ..sent, proposals: 4 }, false),
    (anna(), Tally { ..sent, messages: 4 }, false),
    (anna(), Tally { ..sent, day: march(3) }, false),
  )
  var before = sample_state(), tx = sample_tx(caller, :resident)
  before.tallies.put(anna(), sent)
  var after = copy before
  after.tallies.put(anna(), changed)
  saved_state.run_rules(before, after, edit tx)
  expect (tx.broken_rule is none) == is_kept
}
