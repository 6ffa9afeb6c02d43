import tasks
import test_tabs { css }
import server/scenarios { Checkpoint, checkpoint, kill, set_peer, start, wait }
import ./book
import ./contact
import ./fixtures/accounts { invited }
import ./fixtures/cast { Cast, march }
import ./fixtures/inboxes { after_earlier_mail, mail_to, off }
import ./fixtures/turns { Mishap, cause }
import ./main { play }
import ./outings
import ./planning
import ./plots { Reopened }

with scenarios

fn with_20_steres() -> Cast {
  cast = Cast()
  cast.edit_plot(steres: 20)
  cast
}

// Each outing's day, and what the forester is told of it.
fn told(reopened: List<Reopened>?) -> List<(Int, Text)> {
  (reopened else never).map(it => (Int(it.day.day), it.obstacle else "Back: {it.stage.label}"))
}

fn events(cast: Cast, id: Str) -> List<Text> {
  cast.forester.send(Server.outings.one(id)).history.map(line => match line.event {
    :lapsed(_) => "cancelled"
    :brought_back(status) => "back, {status.name}"
    else => "step"
  })
}

const is_back = "The plot has reopened, and this outing is back."
const back_approved: Text = "{is_back} The forester has approved this outing."
const back_agreed: Text = "{is_back} Both have agreed. It's now up to the forester."
const back_proposed: Text = "{is_back} This outing has been proposed, and is waiting for an answer."

test "after a restart, each outing comes back as it stood, and goes on from there" {
  play(() => {
    cast = with_20_steres()
    others = cast.second_pair()
    dora = copy others.beni
    ids = [
      cast.approved(6, shares: (4, 3)),
      others.agreed(13, shares: (2, 2)),
      cast.propose(cast.anna, dora, 20, shares: (1, 1)),
    ]
    terms = ids.map(id => cast.seen(id).value)
    cast.close()
    expect ids.all(id => cast.stage(id) is :cancelled)

    wait(30s)
    kill()
    wait(48h)
    start([])
    since = checkpoint()
    expect told(cast.reopen())
      == [(6, "Back: Approved"), (13, "Back: Awaiting approval"), (20, "Back: Proposed")]
    expect ids.map(id => cast.seen(id).value) == terms and cast.supply() == (20, 9)
    expect events(cast, ids[2]) == ["step", "cancelled", "back, proposed"]
    expect mail_to("anna", since).sorted() == [back_approved, back_proposed]
    expect mail_to("dora", since).sorted() == [back_agreed, back_proposed]
    expect mail_to("beni", since) == [back_approved] and mail_to("cilli", since) == [back_agreed]
    expect since.outgoing_calls("MAIL ").size == 6
    expect since.outgoing_calls("MAIL beni@example.com")[0].body.lines()[2..7] == [
      "Buchenhang, Sat, Mar 6",
      "anna and beni",
      "4 Ster for anna and 3 Ster for beni, at €32.50 per Ster",
      "",
      "You can call it off if the day no longer suits you.",
    ]

    cast.accept(dora, ids[2])
    cast.approve(ids[1])
    expect ids.map(id => cast.stage(id)) == [:approved, :approved, :agreed]
  })
}

test "an outing comes back at its own price, and is billed at that" {
  play(() => {
    cast = with_20_steres()
    (id, proposal) = (cast.approved(6, shares: (4, 3)), cast.proposed(7))
    cast.close()
    cast.edit_plot(steres: 20, price: 35)
    expect told(cast.reopen()) == [(6, "Back: Approved"), (7, "Back: Proposed")]
    expect cast.seen(id).value.price == 32.50 and cast.seen(proposal).value.price == 32.50

    wait(120h)
    cast.anna.client.send(Server.planning.report_back(cast.seen(id), cast.split((4, 3))))
    total = cast.forester.send(Server.book.between(march(1), march(31))).total
    expect (total.steres, total.amount) == (7, 227.50)
  })
}

test "what was called off, or cancelled for want of a tool, doesn't come back" {
  play(() => {
    cast = with_20_steres()
    others = cast.second_pair()
    ids = [cast.approved(6), others.approved(13)]
    cast.beni.client.send(Server.planning.call_off(cast.seen(ids[0]), "Bad back"))
    others.anna.set_tools([])
    others.anna.set_tools([:trailer])
    cast.close()
    since = after_earlier_mail()
    expect told(cast.reopen()).is_empty() and ids.all(id => cast.stage(id) is :cancelled)
    wait(30s)
    expect since.outgoing_calls("MAIL ").is_empty()
  })
}

test "an outing for today or earlier stays cancelled, and a day that had come still needs its report" {
  play(() => {
    cast = with_20_steres()
    others = cast.second_pair()
    ids = [
      cast.approved(1, shares: (4, 3)),
      others.approved(3, shares: (2, 2)),
      Cast { ..cast, beni: others.beni }.approved(4, shares: (1, 1)),
    ]
    cast.close()
    wait(48h)
    expect told(cast.reopen()) == [
      (1, "That day has already passed."),
      (3, "An outing for today doesn't come back."),
      (4, "Back: Approved"),
    ]
    expect ids.map(id => cast.stage(id)) == [:cancelled, :cancelled, :approved]
    expect cast.forester.send(Server.outings.list()).map(it => it.unreported.size) == [1, 0, 0]
    expect cast.supply() == (20, 11)
  })
}

test "closing or reopening twice changes nothing, and another round brings the outing back again" {
  play(() => {
    cast = with_20_steres()
    id = cast.approved(6)
    since = after_earlier_mail()
    cast.close()
    cast.close()
    wait(30s)
    expect cast.anna.client.send(
      Server.plots.set_closed(cast.plot_id, false, cast.seen_switches())
    ) fails e and e.kind is :forbidden
    expect cast.stage(id) is :cancelled

    expect told(cast.reopen()) == [(6, "Back: Approved")]
    expect cast.reopen() is none and cast.stage(id) is :approved
    expect events(cast, id)[3..] == ["cancelled", "back, approved"]
    for name in ["anna", "beni"] { expect mail_to(name, since) == [off, back_approved] }

    cast.close()
    expect told(cast.reopen()) == [(6, "Back: Approved")] and cast.stage(id) is :approved
    expect events(cast, id)[5..] == ["cancelled", "back, approved"]
  })
}

test "a mail that's held up doesn't say that an outing is back once it's off again" {
  is_closed_again = each(false, true)
  play(() => {
    cast = Cast()
    _ = cast.approved(6)
    cast.close()
    wait(30s)
    set_peer("smtp", :down)
    _ = cast.reopen()
    if is_closed_again { cast.close() }
    kill()
    since = checkpoint()
    set_peer("smtp", :ok)
    start([])
    wait(15m)
    expect mail_to("beni", since) == if is_closed_again { [off, off] } else { [back_approved] }
  })
}

test "the forester is warned, and then told what came back, whatever the network does"
    with test_tabs {
  play(() => {
    cast = Cast()
    (_, id, _) = (cast.proposed(20), cast.approved(6), cast.agreed(1))
    tab = cast.forester.open_tab("/plots/{cast.plot_id}")
    tab.click("Close plot")
    expect tab.is_visible(
      "Its coming outings will be cancelled. Reopening it brings back those for later days that can still go ahead."
    )
    tab.click("Close it")
    tab.set_network(each(:ok, :lost_reply(1), :repeat(5s)))
    tab.click("Reopen plot")
    wait(45s)
    (back, stayed) = ("[aria-label=\"Came back\"]", "[aria-label=\"Stayed cancelled\"]")
    expect tab.texts(css("{back} a, {back} .badge"))
      == ["Sat, Mar 6 · anna and beni", "Approved", "Sat, Mar 20 · anna and beni", "Proposed"]
    expect tab.texts(css("{stayed} a, {stayed} small, {stayed} .badge"))
      == ["Mon, Mar 1 · anna and beni", "An outing for today doesn't come back."]
    tab.click("Done")
    expect tab.count(css("dialog")) == 0 and tab.texts(css(".outing b")) == ["6", "20"]

    expect cast.anna.client.open_tab("/outings/{id}").texts(css(".history p"))[3..] == [
      "Cancelled automatically. The plot has been closed.",
      "The forester reopened the plot, so the outing is approved again.",
    ]
  })
}

test "the forester is told if there was nothing to bring back" with test_tabs {
  play(() => {
    cast = Cast()
    cast.close()
    tab = cast.forester.open_tab("/plots/{cast.plot_id}")
    tab.click("Reopen plot")
    expect tab.is_visible("There were no outings to bring back.")
      and tab.count(css("dialog h3")) == 0
  })
}

// ## What has changed while the plot was closed

test "an outing that can no longer be worked stays cancelled, and nobody is mailed" {
  (mishap, why) = each(
    (Mishap.tool_sold, "The pair lacks: trailer."),
    (:training_revoked, "The pair lacks: chainsaw training."),
    (:needs_raised, "The pair lacks: winch."),
    (:ends_sooner, "That's after the plot's last day."),
    (:disabled, "beni no longer takes part."),
    (:promoted, "anna no longer takes part."),
  )
  play(() => {
    cast = Cast()
    ids = [cast.approved(3), cast.agreed(4), cast.proposed(5)]
    cast.close()
    cause(cast, mishap)
    since = after_earlier_mail()
    expect told(cast.reopen()) == [(3, why), (4, why), (5, why)]
    expect ids.all(id => cast.stage(id) is :cancelled) and mail_to("anna", since).is_empty()
  })
}

test "only the moment of reopening counts, and only for the latest closing of that plot" {
  play(() => {
    cast = Cast()
    elsewhere = cast.second_plot()
    ids = [cast.approved(6), elsewhere.approved(7)]
    cast.close()
    elsewhere.close()
    cast.anna.set_tools([])
    expect told(cast.reopen()) == [(6, "The pair lacks: trailer.")]

    cast.anna.set_tools([:trailer])
    cast.close()
    expect told(cast.reopen()).is_empty() and ids.all(id => cast.stage(id) is :cancelled)
    expect told(elsewhere.reopen()) == [(7, "Back: Approved")]
  })
}

test "an outing that's called off after it came back isn't brought back again" {
  play(() => {
    cast = Cast()
    id = cast.approved(6)
    cast.close()
    _ = cast.reopen()
    cast.beni.client.send(Server.planning.call_off(cast.seen(id), "I've made other plans"))
    cast.close()
    expect told(cast.reopen()).is_empty() and cast.stage(id) is :cancelled
  })
}

test "a day that's been booked elsewhere stops an agreement or an approval, but not a proposal" {
  play(() => {
    cast = Cast()
    elsewhere = Cast { ..cast, beni: cast.second_pair().beni }.second_plot()
    _ = [cast.approved(6), cast.agreed(7), cast.proposed(8)]
    cast.close()
    booked = [elsewhere.agreed(6), elsewhere.agreed(7), elsewhere.agreed(8)]
    why = "anna already has an outing that day."
    expect told(cast.reopen()) == [(6, why), (7, why), (8, "Back: Proposed")]
    expect booked.all(id => cast.stage(id) is :agreed)
  })
}

test "the pair's proposal for that day elsewhere stops a proposal, but not an approval" {
  play(() => {
    cast = Cast()
    elsewhere = cast.second_plot()
    _ = [cast.approved(6), cast.proposed(7)]
    cast.close()
    rivals = [elsewhere.proposed(6), elsewhere.propose(cast.beni, cast.anna, 7)]
    expect told(cast.reopen())
      == [(6, "Back: Approved"), (7, "The two have another outing planned for that day.")]
    expect cast.accept(cast.beni, rivals[0]) fails e
      and e.message == "anna already has an outing that day."
  })
}

test "if the wood has run short, approvals get it first, then the earliest day that fits" {
  is_short_already = each(false, true)
  play(() => {
    cast = with_20_steres()
    _ = [
      cast.agreed(9, shares: (1, 1)),
      cast.agreed(8, shares: (1, 1)),
      cast.agreed(7, shares: (2, 1)),
      cast.approved(20, shares: (4, 3)),
      cast.proposed(21, shares: (3, 3)),
    ]
    if is_short_already { cast.edit_plot(steres: 9) }
    cast.close()
    cast.edit_plot(steres: 9)
    expect told(cast.reopen()) == [
      (7, "That's 3 Ster, and the plot has 2 free."),
      (8, "Back: Awaiting approval"),
      (9, "That's 2 Ster, and the plot has 0 free."),
      (20, "Back: Approved"),
      (21, "Back: Proposed"),
    ]
    expect cast.supply() == (9, 0) and cast.shortfalls().is_empty()
  })
}

test "nobody gets an eleventh unanswered proposal back" {
  play(() => {
    cast = Cast()
    elsewhere = cast.second_plot()
    _ = [cast.proposed(7), cast.proposed(6), cast.propose(cast.beni, cast.anna, 8)]
    cast.close()
    for day in 11..=19 { _ = elsewhere.proposed(day) }
    expect told(cast.reopen()) == [
      (6, "Back: Proposed"),
      (7, "anna has 10 other proposals waiting for an answer."),
      (8, "Back: Proposed"),
    ]
  })
}

test "neither a full history nor the day's 40 proposals keep a proposal from coming back" {
  play(() => {
    cast = Cast()
    id = cast.proposed(6)
    for i in 0..39 { cast.suggest(cast.anna, id, 7 + i % 2) }

    for _ in 0..260 { cast.anna.client.send(Server.contact.write(id, "Well?")) }
    cast.close()
    expect told(cast.reopen()) == [(7, "Back: Proposed")]
    expect events(cast, id)[300..] == ["cancelled", "back, proposed"]
  })
}

test "when two foresters reopen a plot as its day is booked elsewhere, that day is booked once" {
  play(() => {
    cast = Cast()
    (id, deputy) = (cast.approved(6), invited("deputy", :forester).0)
    cast.close()
    rival = cast.second_plot().proposed(6)
    reopening = Server.plots.set_closed(cast.plot_id, false, cast.seen_switches())
    racing = [
      cast.forester.new_call(reopening),
      deputy.new_call(reopening),
      cast.beni.client.new_call(Server.planning.accept(cast.seen(rival))),
    ]
    simulate(only: [], () => {
      replies = tasks.map_index(3, i => racing[i].send())
      expect replies[0].status() == 200 and replies[1].status() == 200
      expect replies[..2].count(reply => reply.contains(id)) == 1
      outcome = (replies[2].status(), cast.stage(id), cast.stage(rival), events(cast, id).size)
      expect outcome is (200, :cancelled, :agreed, 4) | (400, :approved, :proposed, 5)
    })
  })
}
