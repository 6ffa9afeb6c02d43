import test_tabs { css }
import server/scenarios { becomes_true, wait }
import ./fixtures { Cast, beeches, march }
import ./main { play }
import ./outings
import ./planning
import ./plots
import ./rows/plot { PlotDetails }
import ./rows/resident { Profile }

with scenarios

test "a resident proposes a day, once, whatever the network does" with test_tabs {
  play(() => {
    cast = Cast()
    tab = cast.anna.client.open_tab("/plots/{cast.plot_id}")
    tab.click("Propose a day to beni")
    tab.click("Sat, Mar 6")
    tab.type("Your share in Ster", "4")
    tab.type("beni's share in Ster", "3")
    tab.set_network(each(:ok, :lost_reply(1), :repeat(5s)))
    tab.click("Propose Sat, Mar 6")
    wait(45s)
    expect tab.is_visible("Saturday, March 6, 2027 · anna and beni")
    expect cast.forester.send(Server.outings.list()).size == 1
  })
}

test "the calendar strikes out the days when either person or the plot is booked" with test_tabs {
  play(() => {
    cast = Cast()
    (cilli, dora) = (cast.add("cilli", [:trailer], []), cast.add("dora", [:chainsaw], [:chainsaw]))
    elsewhere = Cast { ..cast, plot_id: cast.forester.send(Server.plots.add(beeches())) }
    dora.client.send(Server.planning.accept(cast.seen(elsewhere.propose(cast.anna, dora, 4))))
    cast.beni.client.send(Server.planning.accept(cast.seen(elsewhere.propose(cilli, cast.beni, 5))))
    dora.client.send(Server.planning.accept(cast.seen(cast.propose(cilli, dora, 6))))
    _ = cast.propose(cilli, cast.beni, 13)
    wait(24h)

    tab = cast.anna.client.open_tab("/plots/{cast.plot_id}")
    tab.click("Propose a day to beni")
    expect tab.texts(css(".taken")) == ["4", "5", "6"] and tab.is_disabled("Sat, Mar 6")
    expect tab.texts(css(".usual")) == ["13", "20", "27"]
    expect tab.is_disabled("Mon, Mar 1") and tab.is_enabled("Tue, Mar 2")
  })
}

test "the calendar goes as far as the plot's last day, with each day under its weekday"
    with test_tabs {
  play(() => {
    cast = Cast()
    last_day = Date.of(2027, 4, 10) else never
    id = cast.forester.send(Server.plots.add(PlotDetails { ..beeches(), last_day }))
    tab = cast.anna.client.open_tab("/plots/{id}")
    tab.click("Propose a day to beni")
    expect tab.is_disabled("Previous month") and tab.count(css(".blank")) == 0
    tab.click("Next month")
    expect tab.is_disabled("Next month") and tab.count(css(".blank")) == 3
    expect tab.is_enabled("Sat, Apr 10") and tab.is_disabled("Sun, Apr 11")
  })
}

test "the partner answers with another day, even if the proposer has stopped looking"
    with test_tabs {
  play(() => {
    cast = Cast()
    address = "/outings/{cast.proposed(6)}"
    cast.anna.set_profile(Profile { tools: [:trailer], is_looking: false })
    (anna, beni) = (cast.anna.client.open_tab(address), cast.beni.client.open_tab(address))
    beni.click("Suggest another day or shares")
    beni.click("Sat, Mar 13")
    beni.click("Propose Sat, Mar 13")
    expect beni.is_visible("Waiting for anna to answer.") and beni.count(css("dialog")) == 0
    expect becomes_true(15s, () => anna.is_visible("Accept"))

    stranger = cast.add("cilli", [], []).client
    expect stranger.send(Server.calendar.choices(cast.plot_id, cast.anna.id)) fails e
      and e.message.contains("aren't looking")
  })
}
