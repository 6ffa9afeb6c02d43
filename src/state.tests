// These tests break each rule in `State.rules` on purpose. The mutations never do, so nothing else
// would notice if a rule were weakened or removed.
import ./fixtures { beeches, march }
import ./rows/resident { Profile }

// Anna and Beni cover the plot between them.
fn sample_state() -> State {
  var sample = State {}
  sample.plots.put("beeches", Plot { details: beeches() })
  sample.residents.put("anna", Resident { profile: Profile { tools: [:trailer] } })
  sample.residents.put("beni", Resident {
    profile: Profile { tools: [:chainsaw] },
    verified: [:chainsaw],
  })

  sample
}

// Returns whether the rules let someone make this edit on March 2.
fn is_allowed(user_id: Str, role: Role, make_edit: fn(edit State)) -> Bool {
  before = sample_state()
  var after = copy before, tx = saved_state.fake_tx(user_id, march(2).start_of_day(), role.rank())
  make_edit(edit after)
  saved_state.run_rules(before, after, edit tx)
  tx.broken_rule is none
}

test "only a forester can set someone else's name" {
  expect is_allowed("anna", :resident, db => db.names.put("anna", "Anna"))
  expect not is_allowed("beni", :resident, db => db.names.put("anna", "Anna"))
  expect is_allowed("franz", :forester, db => db.names.put("anna", "Anna"))
}

test "only a forester lists or changes a plot, and none is removed" {
  (id, closed) = (each("beeches", "new"), Plot { details: beeches(), is_closed: true })
  expect is_allowed("franz", :forester, db => db.plots.put(id, closed))
  expect not is_allowed("anna", :resident, db => db.plots.put(id, closed))
  expect not is_allowed("franz", :forester, db => db.plots.remove("beeches"))
}

test "only a resident changes their own tools and details" {
  changed = Resident { profile: Profile { tools: [:trailer, :winch] } }
  expect is_allowed("anna", :resident, db => db.residents.put("anna", changed))
  expect not is_allowed("beni", each(:resident, :forester), db => db.residents.put("anna", changed))
}

test "only a forester verifies training or takes that back, and never their own" {
  id = each("anna", "beni")
  changed = Resident {
    ..sample_state().resident(id),
    verified: if id == "anna" { [:winch] } else { [] },
  }

  expect is_allowed("franz", :forester, db => db.residents.put(id, changed))
  expect not is_allowed(each("anna", "beni", ""), :resident, db => db.residents.put(id, changed))
  expect not is_allowed(id, :forester, db => db.residents.put(id, changed))
}

test "only its owner or a forester changes a certificate" {
  row = Private("anna", Certificate { course: :winch, evidence: "Kelheim", sent: Moment.epoch() })
  expect is_allowed("anna", :resident, db => db.certificates.put(("anna", "winch"), row))
  expect not is_allowed("beni", :resident, db => db.certificates.put(("anna", "winch"), row))
}

test "only a forester shuts someone out or lets them back in" {
  excluded = Resident { ..sample_state().resident("anna"), is_excluded: true }
  expect is_allowed("franz", :forester, db => db.residents.put("anna", excluded))
  expect not is_allowed("anna", :resident, db => db.residents.put("anna", excluded))
}
