import test_tabs { css }
import server/scenarios { becomes_true, wait }
import ./fixtures/cast { Cast, beeches }
import ./main { play }
import ./outings
import ./planning
import ./plots
import ./rows/plot { PlotDetails }
import ./rows/resident { Profile }

with scenarios

test "a resident proposes a day, once, whatever the network does" with test_tabs {
  play(() => {
    cast = Cast()
    tab = cast.anna.client.open_tab("/plots/{cast.plot_id}")
    tab.click("Propose a day to beni")
    tab.click("Sat, Mar 6")
    tab.type("Your share in Ster", "4")
    tab.type("beni's share in Ster", "3")
    tab.set_network(each(:ok, :lost_reply(1), :repeat(5s)))
    tab.click("Propose Sat, Mar 6")
    wait(45s)
    expect tab.is_visible("Saturday, March 6, 2027 · anna and beni")
    expect cast.forester.send(Server.outings.list()).size == 1
  })
}

test "the calendar strikes out the days when either person or the plot is booked" with test_tabs {
  play(() => {
    cast = Cast()
    (cilli, dora) = (cast.add("cilli", [:trailer], []), cast.add("dora", [:chainsaw], [:chainsaw]))
    elsewhere = cast.second_plot()
    dora.client.send(Server.planning.accept(cast.seen(elsewhere.propose(cast.anna, dora, 4))))
    cast.beni.client.send(Server.planning.accept(cast.seen(elsewhere.propose(cilli, cast.beni, 5))))
    dora.client.send(Server.planning.accept(cast.seen(cast.propose(cilli, dora, 6))))
    _ = cast.propose(cilli, cast.beni, 13)
    wait(24h)

    tab = cast.anna.client.open_tab("/plots/{cast.plot_id}")
    tab.click("Propose a day to beni")
    expect tab.texts(css(".taken")) == ["4", "5", "6"] and tab.is_disabled("Sat, Mar 6")
    expect tab.texts(css(".usual")) == ["13", "20", "27"]
    expect tab.is_disabled("Mon, Mar 1") and tab.is_enabled("Tue, Mar 2")
  })
}

test "the calendar goes as far as the plot's last day, with each day under its weekday"
    with test_tabs {
  play(() => {
    cast = Cast()
    last_day = Date.of(2027, 4, 10) else never
    id = cast.forester.send(Server.plots.add(PlotDetails { ..beeches(), last_day }))
    tab = cast.anna.client.open_tab("/plots/{id}")
    tab.click("Propose a day to beni")
    expect tab.is_disabled("Previous month") and tab.count(css(".blank")) == 0
    tab.click("Next month")
    expect tab.is_disabled("Next month") and tab.count(css(".blank")) == 3
    expect tab.is_enabled("Sat, Apr 10") and tab.is_disabled("Sun, Apr 11")
  })
}

test "the partner answers with another day, even if the proposer has stopped looking"
    with test_tabs {
  play(() => {
    cast = Cast()
    address = "/outings/{cast.proposed(6)}"
    cast.anna.set_profile(Profile { tools: [:trailer], is_looking: false })
    (anna, beni) = (cast.anna.client.open_tab(address), cast.beni.client.open_tab(address))
    beni.click("Suggest another day or shares")
    beni.click("Sat, Mar 13")
    beni.click("Propose Sat, Mar 13")
    expect beni.is_visible("Waiting for anna to answer.") and beni.count(css("dialog")) == 0
    expect becomes_true(15s, () => anna.is_visible("Accept"))

    stranger = cast.add("cilli", [], []).client
    expect stranger.send(Server.calendar.choices(cast.plot_id, cast.anna.id)) fails e
      and e.message.contains("aren't looking")
  })
}

test "the dialog says how much is free, and a suggestion counts its own outing's wood as free"
    with test_tabs {
  play(() => {
    cast = Cast()
    cast.edit_plot(steres: 20)
    (id, cilli) = (cast.approved(6, shares: (4, 3)), cast.second_pair().anna)
    proposing = cilli.client.open_tab("/plots/{cast.plot_id}")
    proposing.click("Propose a day to dora")
    expect proposing.texts(css(".price")) == ["The price is €32.50 per Ster. 13 Ster are free."]

    suggesting = cast.anna.client.open_tab("/outings/{id}")
    suggesting.click("Suggest another day or shares")
    expect suggesting.texts(css(".price")) == ["The price is €32.50 per Ster. 20 Ster are free."]
  })
}

test "the dialog's figure is the refusal's, with an unreported day and on a plot that's short"
    with test_tabs {
  // Another pair holds 4 Ster, and this outing 2 for today and 3 for March 6.
  (steres, free, words) = each((10, 6, "6 Ster are"), (5, 1, "1 Ster is"), (3, 0, "0 Ster are"))
  play(() => {
    cast = Cast()
    (id, _) = (cast.approved(1, shares: (1, 1)), cast.second_pair().approved(9, shares: (2, 2)))
    cast.suggest(cast.anna, id, 6, shares: (2, 1))
    cast.accept(cast.beni, id)
    cast.edit_plot(steres: steres)
    tab = cast.anna.client.open_tab("/outings/{id}")
    tab.click("Suggest another day or shares")
    expect tab.texts(css(".price")) == ["The price is €32.50 per Ster. {words} free."]
    tab.type("Your share in Ster", "6")
    tab.click("Propose Sat, Mar 6")
    expect tab.has_text(css("dialog"), "That's 7 Ster, and the plot has {free} free.")
  })
}

test "the calendar only takes the caller's own outing, on that plot" {
  play(() => {
    cast = Cast()
    elsewhere = cast.second_plot()
    ids = [cast.second_pair().approved(6), elsewhere.approved(7), "unknown"]
    for id in ids {
      call = Server.calendar.choices(cast.plot_id, cast.beni.id, outing_id: id)
      expect cast.anna.client.send(call) fails e and e.kind is :not_found
    }
  })
}
