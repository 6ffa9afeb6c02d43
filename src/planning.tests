// These scenes call the server directly, as anyone could.
import tasks
import test_tabs { css }
import server/scenarios { becomes_true, kill, start, wait }
import ./fixtures/accounts { id_of }
import ./fixtures/cast { Cast, at_price, beeches, march, offer }
import ./main { play }
import ./plots

with scenarios

test "nobody can propose to go alone, or with someone who doesn't complete the pair" {
  play(() => {
    cast = Cast()
    cilli = cast.add("cilli", [:chainsaw, :trailer], [:chainsaw])
    expect cast.propose(cilli, cilli, 6) fails e
      and e.message == "Nobody works alone. Choose a partner."
    for id in [Text(""), "nobody", id_of(cast.forester, "forester")] {
      expect cilli.client.send(
        Server.planning.propose(cast.plot_id, id, offer(6), at_price())
      ) fails e and e.message == "They aren't looking for a partner at the moment."
    }

    expect cast.propose(cast.anna, cast.add("dora", [:chainsaw], []), 6) fails e
      and e.message == "The pair lacks: chainsaw training."
  })
}

test "a day has to be between today and the plot's last day" {
  play(() => {
    cast = Cast()
    wait(24h)
    expect cast.proposed(1) fails e and e.message == "That day has already passed."
    _ = (cast.proposed(2), cast.proposed(31))
    april = march(31).plus_days(1) else never
    expect cast.anna.client.send(
      Server.planning.propose(
        cast.plot_id,
        cast.beni.id,
        Offer { ..offer(1), day: april },
        at_price(),
      )
    ) fails e and e.message == "That's after the plot's last day."
  })
}

test "a resident can't repeat a proposal, or have more than ten unanswered" {
  play(() => {
    cast = Cast()
    for day in 1..=10 { _ = cast.proposed(day) }
    expect cast.proposed(11) fails e and e.message.starts_with("You have 10 proposals waiting")
    expect cast.propose(cast.beni, cast.anna, 3) fails e
      and e.message.contains("already have a proposal")
    _ = cast.propose(cast.beni, cast.anna, 11)
  })
}

test "suggesting another day can't make an eleventh unanswered proposal" {
  play(() => {
    cast = Cast()
    (asked, agreed) = (cast.propose(cast.beni, cast.anna, 20), cast.agreed(21))
    own = List.filled_by(10, i => cast.proposed(i + 1))
    for id in [copy asked, copy agreed] {
      expect cast.suggest(cast.anna, id, 25) fails e
        and e.message.starts_with("You have 10 proposals waiting")
    }

    // Moving one of the ten leaves ten.
    cast.suggest(cast.anna, own[9], 25)

    // One that has expired makes room for another, and counts again if it's given a new day.
    wait(24h)
    cast.suggest(cast.anna, asked, 26)
    expect cast.suggest(cast.anna, own[0], 27) fails e
      and e.message.starts_with("You have 10 proposals waiting")
  })
}

test "suggesting another day can't repeat a proposal to the same person" {
  play(() => {
    cast = Cast()
    (first, second) = (cast.proposed(6), cast.proposed(7))
    mover = each(copy cast.anna, copy cast.beni).client
    expect mover.send(Server.planning.suggest(cast.seen(second), offer(6), at_price())) fails e
      and e.message == "The two of you already have a proposal for that day."

    // A proposal to someone else isn't a repeat, and nor is one that has been called off.
    _ = cast.propose(cast.add("cilli", [:trailer], []), cast.beni, 6)
    cast.beni.client.send(Server.planning.call_off(cast.seen(first), "No"))
    mover.send(Server.planning.suggest(cast.seen(second), offer(6), at_price()))
  })
}

// Anna has proposed today to Beni, and Cilli has nothing to do with it.
table expected_steps(status: Status, caller: Str) -> List<Step> {
  :proposed | "anna"           => [:suggest, :call_off]
  :proposed | "beni"           => [:accept, :suggest, :call_off]
  :proposed | "forester"       => [:call_off]
  :agreed   | "anna" or "beni" => [:suggest, :call_off]
  :agreed   | "forester"       => [:approve, :call_off]
  :approved | "anna" or "beni" => [:suggest, :call_off, :report_back]
  :approved | "forester"       => [:call_off, :report_back]
  _         | _                => []
}

test "each person is offered just the steps that are theirs, and the server refuses the rest" {
  set_time_limit(2m)
  status: Status = each(:proposed, :agreed, :approved, :cancelled)
  caller = each("anna", "beni", "cilli", "forester")
  step = each(Step.all)
  play(() => {
    cast = Cast()
    id = match status {
      :proposed => cast.proposed(1)
      :agreed => cast.agreed(1)
      else => cast.approved(1)
    }

    if status is :cancelled {
      cast.forester.send(Server.planning.call_off(cast.seen(id), "Storm"))
    }

    client = match caller {
      "anna" => cast.anna.client
      "beni" => cast.beni.client
      "cilli" => cast.add("cilli", [], []).client
      else => cast.forester
    }

    expected = expected_steps(status, caller)
    expect client.send(Server.outings.list()).flat_map(it => copy it.steps) == expected
    reply = client.post_call(match step {
      :accept => Server.planning.accept(cast.seen(id))
      :approve => Server.planning.approve(cast.seen(id))
      :suggest => Server.planning.suggest(cast.seen(id), offer(9), at_price())
      :call_off => Server.planning.call_off(cast.seen(id), "Rain")
      :report_back => Server.planning.report_back(cast.seen(id), cast.split((2, 0)))
    })

    expect reply.status()
      == if expected.has(step) { 200 } else if caller == "cilli" { 404 } else { 403 }
  })
}

test "a new day needs a new agreement and a new approval, and old screens can't give them" {
  play(() => {
    cast = Cast()
    id = cast.proposed(6)
    as_proposed = cast.seen(id)
    cast.beni.client.send(Server.planning.accept(as_proposed))
    as_agreed = cast.seen(id)
    cast.forester.send(Server.planning.approve(as_agreed))

    cast.suggest(cast.anna, id, 13)
    expect cast.stage(id) is :proposed
    expect cast.beni.client.send(Server.planning.accept(as_proposed)) fails e
      and e.code == "changed_elsewhere"
    cast.accept(cast.beni, id)
    expect cast.forester.send(Server.planning.approve(as_agreed)) fails e
      and e.code == "changed_elsewhere"
  })
}

test "nothing is accepted or approved after midnight in Bavaria, or reported before its day" {
  play(() => {
    cast = Cast()
    (proposed, agreed, approved) = (cast.proposed(1), cast.agreed(2), cast.approved(4))
    wait(38h + 30m)  // It's March 3 in Bavaria, but still March 2 in UTC.
    expect cast.accept(cast.beni, proposed) fails e and e.message == "That day has already passed."
    expect cast.approve(agreed) fails e and e.message == "That day has already passed."
    expect cast.anna.client.send(
      Server.planning.report_back(cast.seen(approved), cast.split((1, 0)))
    ) fails e and e.kind is :forbidden
  })
}

test "a person isn't booked on two plots on one day, until the first is called off" {
  play(() => {
    cast = Cast()
    cilli = cast.add("cilli", [:trailer], [])
    second_plot = cast.forester.send(Server.plots.add(beeches()))
    second =
      cilli.client.send(Server.planning.propose(second_plot, cast.beni.id, offer(6), at_price()))
    first = cast.agreed(6)
    accepting = Server.planning.accept(cast.seen(second))
    expect cast.beni.client.send(accepting) fails e
      and e.message == "beni already has an outing that day."
    cast.forester.send(Server.planning.call_off(cast.seen(first), "Hunting"))
    cast.beni.client.send(accepting)
    expect cast.stage(first) is :rejected and cast.stage(second) is :agreed
  })
}

test "of two pairs who agree on the same plot and day at once, one gets it" {
  play(() => {
    simulate(only: [], () => {
      cast = Cast()
      (cilli, dora) =
        (cast.add("cilli", [:trailer], []), cast.add("dora", [:chainsaw], [:chainsaw]))
      accepting = [
        cast.beni.client.new_call(Server.planning.accept(cast.seen(cast.proposed(6)))),
        dora.client.new_call(Server.planning.accept(cast.seen(cast.propose(cilli, dora, 6)))),
      ]
      replies = tasks.map_index(2, i => accepting[i].send())
      expect replies.count(reply => reply.status() == 200) == 1
      expect replies.count(reply => reply.contains("Another pair has the plot that day.")) == 1
    })
  })
}

test "of a proposal and a new day that both want the tenth place at once, one gets it" {
  play(() => {
    cast = Cast()
    asked = cast.propose(cast.beni, cast.anna, 20)
    for day in 1..=9 { _ = cast.proposed(day) }
    racing = [
      cast.anna.client.new_call(
        Server.planning.propose(cast.plot_id, cast.beni.id, offer(10), at_price())
      ),
      cast.anna.client.new_call(Server.planning.suggest(cast.seen(asked), offer(11), at_price())),
    ]
    simulate(only: [], () => {
      replies = tasks.map_index(2, i => racing[i].send())
      expect replies.count(reply => reply.status() == 200) == 1
      expect replies.count(reply => reply.contains("You have 10 proposals waiting")) == 1
    })
  })
}

test "an approval and its booking outlast a crash" {
  play(() => {
    cast = Cast()
    id = cast.approved(6)
    kill()
    start([])
    expect cast.stage(id) is :approved
    expect cast.proposed(6) fails e and e.message == "anna already has an outing that day."
  })
}

// ## Shares and prices

test "shares are whole Ster, and one may be 0, but not both" with test_tabs {
  (own, other, problem) = each(
    ("0", "0", "One share may be 0, but not both."),
    ("-1", "3", "Enter a whole number of Ster, up to 999."),
    ("1.5", "1", "whole number"),
  )
  play(() => {
    cast = Cast()
    tab = cast.anna.client.open_tab("/plots/{cast.plot_id}")
    tab.click("Propose a day to beni")
    tab.click("Sat, Mar 6")
    tab.type("Your share in Ster", own)
    tab.type("beni's share in Ster", other)
    tab.click("Propose Sat, Mar 6")
    expect tab.has_text(css("dialog"), problem)

    expect post_shares(cast, own, other) == 400 and post_shares(cast, "0", "3") == 200
    expect cast.forester.send(Server.outings.list()).map(it => it.terms.shares)
      == [some(cast.split((0, 3)))]
  })
}

// Anna proposes shares that needn't fit their type.
fn post_shares(cast: Cast, own: Str, other: Str) -> Int {
  body = """
    \{"plot_id": "{cast.plot_id}", "partner_id": "{cast.beni.id}", "seen_price": 32.50,
    "offer": \{"day": "2027-03-06", "own_share": {own}, "other_share": {other}}}
    """
  cast.anna.client.post("/_calls/planning/propose", body).status()
}

test "a proposal takes the price that was shown, and is only accepted as it was shown" {
  play(() => {
    cast = Cast()
    (id, beni) = (cast.approved(6, shares: (4, 3)), cast.beni.client)
    cast.edit_plot(price: 35)
    expect cast.seen(id).value.price == 32.50 and cast.stage(id) is :approved
    expect cast.proposed(9) fails e and e.message == "The price has changed to €35.00 per Ster."
    expect beni.send(
      Server.planning.suggest(cast.seen(id), offer(7, shares: (3, 4)), at_price())
    ) fails e and e.message == "The price has changed to €35.00 per Ster."

    beni.send(Server.planning.suggest(cast.seen(id), offer(7, shares: (3, 4)), at_price(price: 35)))
    expect cast.supply() == (10, 10)
    shown = cast.seen(id)
    expect shown.value.shares == Split(cast.beni.id, 3, cast.anna.id, 4) and shown.value.price == 35
    beni.send(Server.planning.suggest(shown, offer(7, shares: (5, 5)), at_price(price: 35)))
    expect cast.anna.client.send(Server.planning.accept(shown)) fails e
      and e.code == "changed_elsewhere"
  })
}

test "a suggestion keeps each one's share, and is stopped if the price changes meanwhile"
    with test_tabs {
  play(() => {
    cast = Cast()
    id = cast.approved(6, shares: (4, 3))
    tab = cast.beni.client.open_tab("/outings/{id}")
    tab.click("Suggest another day or shares")
    tab.click("Sun, Mar 7")
    cast.edit_plot(price: 35)
    expect becomes_true(15s, () => tab.is_visible("The price is €35.00 per Ster."))
    tab.click("Propose Sun, Mar 7")
    expect cast.stage(id) is :approved
    tab.click("Propose Sun, Mar 7")
    expect tab.texts(css(".history p")).last()
      == "beni proposed Sun, Mar 7, with 3 Ster for beni and 4 Ster for anna, at €35.00 per Ster."
  })
}

test "other shares for the same day start over, and count as a proposal" with test_tabs {
  play(() => {
    cast = Cast()
    id = cast.approved(6, shares: (4, 3))
    tab = cast.beni.client.open_tab("/outings/{id}")
    tab.click("Suggest another day or shares")
    expect tab.is_enabled("Sat, Mar 6")
    tab.click("Propose Sat, Mar 6")
    expect tab.has_text(css("dialog"), "That's already the day, and those are the shares.")
    tab.type("Your share in Ster", "5")
    tab.click("Propose Sat, Mar 6")
    expect tab.is_visible("Waiting for anna to answer.")

    for day in 11..=20 { _ = cast.proposed(day) }
    expect cast.suggest(cast.anna, id, 6) fails e
      and e.message.starts_with("You have 10 proposals waiting")
  })
}

test "other shares only need another day once an approved day has come" {
  play(() => {
    cast = Cast()
    id = cast.agreed(1, shares: (4, 2))
    cast.suggest(cast.anna, id, 1, shares: (4, 3))
    cast.accept(cast.beni, id)
    cast.approve(id)
    expect cast.suggest(cast.anna, id, 1, shares: (5, 3)) fails e
      and e.message == "That day has come, so other shares need another day too."
  })
}
