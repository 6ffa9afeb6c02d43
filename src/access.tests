import calls { Edit, Seen }
import server/access_test { Customer }
import server/scenarios { TestClient, anonymous }
import server/two_worlds
import /share/kit { Course, Kit }
import ./account
import ./calendar
import ./contact
import ./fixtures/accounts { id_of, invited, joined, signed_in }
import ./fixtures/cast { Cast, Neighbor, at_price, beeches, offer }
import ./main { play }
import ./people
import ./planning
import ./plots
import ./profiles
import ./rows/plot { PlotDetails }
import ./rows/resident { Profile }
import ./training
import ./reports

// This fails if a resident can see or change what's another's, or use what's only for foresters. It
// finds each export by itself, and those that are meant to share something are listed.
test "each route keeps users apart" with scenarios {
  set_time_limit(5m)
  access_test.run(play, set_up_users, [
    :shared("/_calls/account/join"),
    :shared("/_calls/reset/*"),
    :shared("/_calls/planning/propose /_calls/calendar/choices"),
    :shared("/_calls/plots/list /_calls/plots/one /_calls/partners/search"),
  ])
}

// The test above lets a `:shared` route send anything. Those below play a scene twice, changing
// only a secret, and fail if any route then sends an outsider something different.
test "only a forester can tell what a resident's email address is" with scenarios {
  set_time_limit(5m)
  two_worlds.run(play, worlds => {
    cast = Cast()
    forester = cast.forester
    _ = worlds.secretly_either(
      owner: forester,
      outsiders: [cast.anna.client, anonymous()],
      () => forester.post_call(Server.people.invite("Ann", "ann@example.com", :resident)),
      () => forester.post_call(Server.people.invite("Ann", "amy@example.com", :resident)),
    )
    pry(cast, cast.anna, cast.beni)
  })
}

test "only a forester can tell that a resident has sent in a certificate" with scenarios {
  set_time_limit(5m)
  two_worlds.run(play, worlds => {
    cast = Cast()
    (anna, beni) = (cast.anna.client, cast.beni.client)

    // Withdrawing nothing keeps the two worlds' random numbers, and so their sessions, in step.
    _ = worlds.secretly_either(
      owner: anna,
      outsiders: [beni, anonymous()],
      () => anna.post_call(Server.training.submit(:chainsaw, "Number 4711")),
      () => anna.post_call(Server.training.withdraw(:chainsaw)),
    )
    pry(cast, cast.beni, cast.anna)
  })
}

test "proposing a day to someone doesn't reveal their phone number" with scenarios {
  set_time_limit(5m)
  two_worlds.run(play, worlds => {
    cast = Cast()
    _ = cast.proposed(6)
    _ = worlds.secretly_either(
      owner: cast.beni.client,
      outsiders: [cast.anna.client, anonymous()],
      () => cast.beni.client.post_call(Server.contact.set_phone(Edit.of("", "0171 111"))),
      () => cast.beni.client.post_call(Server.contact.set_phone(Edit.of("", "0171 222"))),
    )
    pry(cast, cast.anna, cast.beni)
  })
}

test "a neighbor can't tell what a pair writes to each other" with scenarios {
  set_time_limit(5m)
  two_worlds.run(play, worlds => {
    cast = Cast()
    (id, cilli) = (cast.proposed(6), cast.add("cilli", [:trailer], []))
    _ = worlds.secretly_either(
      owner: cast.anna.client,
      outsiders: [cilli.client, anonymous()],
      () => cast.anna.client.post_call(Server.contact.write(id, "At eight")),
      () => cast.anna.client.post_call(Server.contact.write(id, "At seven")),
    )
    pry(cast, cilli, cast.beni)
  })
}

test "a neighbor can't tell which of a pair took what" with scenarios {
  set_time_limit(5m)
  two_worlds.run(play, worlds => {
    cast = Cast()
    (id, cilli) = (cast.approved(1), cast.add("cilli", [:trailer], []))
    anna = copy cast.anna.client
    _ = worlds.secretly_either(
      owner: anna,
      outsiders: [cilli.client, anonymous()],
      () => anna.post_call(Server.planning.report_back(cast.seen(id), cast.split((3, 1)))),
      () => anna.post_call(Server.planning.report_back(cast.seen(id), cast.split((0, 4)))),
    )
    pry(cast, cilli, cast.beni)
  })
}

test "a neighbor can't tell what someone has who isn't looking for a partner" with scenarios {
  set_time_limit(5m)
  two_worlds.run(play, worlds => {
    cast = Cast()
    (cilli, hidden) = (cast.add("cilli", [], [:chainsaw]), Profile { is_looking: false })
    cilli.set_profile(hidden)
    equipped = Profile { ..hidden, tools: [:chainsaw], free_days: [:saturday], introduction: "Hi" }
    _ = worlds.secretly_either(
      owner: cilli.client,
      outsiders: [cast.anna.client, anonymous()],
      () => cilli.client.post_call(Server.profiles.save(Edit.of(hidden, equipped))),
      () => cilli.client.post_call(Server.profiles.save(Edit.of(hidden, hidden))),
    )
    _ = cast.anna.client.post_call(
      Server.planning.propose(cast.plot_id, cilli.id, offer(6), at_price())
    )
    pry(cast, cast.anna, cast.beni)
  })
}

test "someone who is waiting can't tell what a neighbor has" with scenarios {
  set_time_limit(5m)
  two_worlds.run(play, worlds => {
    cast = Cast()
    (cilli, beni) = (cast.add_newcomer("cilli").client, cast.beni.client)
    saved = beni.send(Server.profiles.mine())
    _ = worlds.secretly_either(
      owner: beni,
      outsiders: [copy cilli, anonymous()],
      () => beni.post_call(Server.profiles.save(Edit.of(saved, Profile { is_looking: false }))),
      () => beni.post_call(Server.profiles.save(Edit.of(saved, saved))),
    )
    _ = cilli.post_call(Server.planning.propose(cast.plot_id, cast.beni.id, offer(6), at_price()))
    _ = cilli.post_call(Server.calendar.choices(cast.plot_id, cast.beni.id))
    _ = cilli.send(Server.contact.set_phone(Edit.of("", "0171 111")))
    _ = invited("guest")  // A visitor chooses a password.
  })
}

// Makes the calls whose arguments two_worlds can't guess.
fn pry(cast: Cast, outsider: Neighbor, target: Neighbor) {
  _ = outsider.client.send(Server.calendar.choices(cast.plot_id, target.id))
  _ = outsider.client.send(Server.contact.set_phone(Edit.of("", "0171 111")))
  _ = cast.propose(outsider, target, 7)
  name = outsider.client.send(Server.account.me()).name
  _ = outsider.client.post_call(Server.account.rename(Edit.of(name, "Ann")))
  _ = invited("guest")  // A visitor chooses a password.
}

const only_for_foresters: List<Text> = [
  "/_calls/admission/* /_calls/people/*",
  "/_calls/planning/approve /_calls/reports/correct",
  "/_calls/plots/* except /_calls/plots/list /_calls/plots/one",
  "/_calls/training/to_review /_calls/training/verify /_calls/training/refuse",
]

// This is called for each of two users, on one server. If the test can't make an export work, it
// prints a line to add here, and a release waits for that.
fn set_up_users(name: Str) -> Customer {
  // An admission only works once. So the user is invited, and the test admits the one who joins.
  (user, signed_out, forester) = (invited(name).0, joined("old-{name}"), signed_in("forester"))
  expect signed_out.post("/_calls/sign_out", "").status() == 204

  // A forester is mailed about everyone's outings, so their address mustn't have one user's name.
  (leaver, leaver_id) = invited("deputy-{name.first_bytes(1)}", :forester)

  // Only someone who is waiting can change their own name.
  joiner = joined("new-{name}")
  _ = joiner.send(Server.account.rename(Edit.of("new-{name}", "Waiting {name}")))
  partner = use_outings(user, forester, name)
  use_training(user, forester, name)
  Customer {
    people: [user, partner, joiner],
    staff: [copy forester],  // They may see every user's data.
    staff_only: only_for_foresters,
    refused: [(signed_out, "/_calls/account/me")],
    leavers: [(leaver, forester.new_call(Server.people.set_disabled(leaver_id, true)))],
  }
}

// The test can't guess what a decision has to have seen, so the set-up makes each one.
fn use_training(user: TestClient, forester: TestClient, name: Str) {
  for course in [Course.chainsaw, :winch] {
    user.send(Server.training.submit(course, "Certificate of {name}"))
  }

  own = user.send(Server.training.mine())
  forester.send(Server.training.verify(Seen.of(own[0])))
  forester.send(Server.training.refuse(Seen.of(own[1]), "Illegible"))
}

// Takes every step of an outing, on a plot of the user's own, and returns their partner.
fn use_outings(user: TestClient, forester: TestClient, name: Str) -> TestClient {
  details = PlotDetails { ..beeches(), name: "Plot of {name}", needs: Kit { tools: [:trailer] } }
  (partner, partner_id) = invited("partner-{name}")
  cast = Cast {
    forester,
    plot_id: forester.send(Server.plots.add(details)),
    anna: Neighbor { id: id_of(forester, name), client: user },
    beni: Neighbor { id: partner_id, client: partner },
  }

  cast.beni.set_tools([:chainsaw, :trailer])
  user.send(Server.contact.write(cast.proposed(9), "Greetings from {name}"))
  called_off = cast.approved(1)
  user.send(Server.planning.call_off(cast.seen(called_off), "{name} is tired"))
  user.send(Server.reports.report_voided_day(called_off, 0, cast.split((1, 0))))
  cast.correct(called_off, (2, 1))
  user.send(Server.planning.report_back(cast.seen(cast.approved(1)), cast.split((2, 0))))
  user.send(Server.planning.suggest(cast.seen(cast.proposed(6)), offer(7), at_price()))
  user.send(Server.planning.call_off(cast.seen(cast.proposed(8)), "{name} is ill"))
  cast.beni.client
}
