import test_tabs { css }
import server/scenarios { anonymous }
import /share/kit { Kit }
import ./fixtures/accounts { joined, signed_in }
import ./fixtures/cast { Cast, beeches, march }
import ./main { play }
import ./planning

with scenarios

test "a new forest has no plots, and a visitor can't ask for them" with test_tabs {
  play(() => {
    expect joined("anna").open_tab("/plots").is_visible("No plots are open at the moment.")
    expect anonymous().send(Server.plots.list()) fails e and e.kind is :signed_out
  })
}

test "the forester lists a plot, edits it and closes it" with test_tabs {
  play(() => {
    tab = signed_in("forester").open_tab("/plots")
    tab.click("List a plot")
    tab.type("Name", "Eichenschlag")
    tab.type("Wood", "Oak")
    tab.type("Total amount in Ster", "12")
    expect tab.value("Price per Ster in €") == ""
    tab.type("Price per Ster in €", "40")
    tab.type("Last day to work", "2027-02-28")
    for need in ["Winch", "Trailer", "Chainsaw training"] { tab.click(need) }
    tab.click("List it")
    expect tab.has_text(css("dialog"), "That day has already passed.")
    tab.type("Last day to work", "2027-03-31")
    tab.click("List it")
    expect tab.is_visible("Oak · 12 Ster left · until Mar 31, 2027")
    expect tab.has_text(css(".supply"), "€40.00 per Ster")
    expect tab.texts(css(".needs strong")) == ["Trailer", "Winch", "Chainsaw training"]

    tab.click("Edit plot")
    tab.click(css("dialog label", text: "Trailer"))
    tab.click("Save")
    expect tab.texts(css(".needs strong")) == ["Winch", "Chainsaw training"]
    tab.click("Close plot")
    tab.click("Close it")
    expect tab.is_visible("Closed") and tab.is_visible("Reopen plot")
  })
}

test "a price is whole cents from €0.00 to €999.99, and residents see it" with test_tabs {
  (typed, shown) = each(
    ("0", "0.00"),
    ("35.1", "35.10"),
    ("999.99", "999.99"),
    ("1000", "32.50"),
    ("-0.01", "32.50"),
    ("1.005", "32.50"),
    ("", "32.50"),
  )
  play(() => {
    forester = signed_in("forester")
    tab = forester.open_tab("/plots/{forester.send(Server.plots.add(beeches()))}")
    tab.click("Edit plot")
    tab.type("Price per Ster in €", typed)
    tab.click("Save")
    expect tab.count(css(".field-error")) == if shown == "32.50" { 1 } else { 0 }
    expect joined("anna").open_tab("/plots").has_text(css(".supply"), "€{shown} per Ster")
  })
}

test "open plots are listed by their last day, apart from those that are closed or over"
    with test_tabs {
  play(() => {
    forester = signed_in("forester")
    for (name, last) in [("Late", 30), ("Over", 1), ("Soon", 2), ("Shut", 20)] {
      id = forester.send(Server.plots.add(PlotDetails { ..beeches(), name, last_day: march(last) }))
      _ = forester.send(Server.plots.set_closed(id, name == "Shut", Seen.of(0)))
    }

    scenarios.wait(24h)
    tab = joined("anna").open_tab("/plots")
    expect tab.texts(css(".open h3")) == ["Soon", "Late"]
    expect tab.texts(css(".past h3")) == ["Shut", "Over"]
  })
}

test "a resident isn't offered the forester's buttons, and the server refuses them too"
    with test_tabs {
  play(() => {
    (anna, id) = (joined("anna"), signed_in("forester").send(Server.plots.add(beeches())))
    tab = anna.open_tab("/plots")
    expect not tab.is_visible("List a plot")
    tab.click("Buchenhang")
    expect not tab.is_visible("Edit plot") and not tab.is_visible("Close plot")

    easier = Edit.of(beeches(), PlotDetails { ..beeches(), needs: Kit {} })
    expect anna.send(Server.plots.add(beeches())) fails e and e.kind is :forbidden
    expect anna.send(Server.plots.update(id, easier)) fails e and e.kind is :forbidden
    expect anna.send(Server.plots.set_closed(id, true, Seen.of(0))) fails e and e.kind is :forbidden
  })
}

test "a woodpile has a log for each Ster, until it's full" with test_tabs {
  (steres, logs) = each((0, 0), (11, 11), (999, 34))
  play(() => {
    forester = signed_in("forester")
    _ = forester.send(Server.plots.add(PlotDetails { ..beeches(), steres }))
    expect forester.open_tab("/plots").count(css(".log")) == logs
  })
}

test "a plot shows what's left after each haul, and its own outings that are still to come"
    with test_tabs {
  (second_haul, left) = each((4, 3), (9, 0))
  play(() => {
    cast = Cast()
    (first, second, _) = (cast.approved(1), cast.approved(2), cast.agreed(9))
    _ = cast.second_plot().agreed(8)
    scenarios.wait(24h)
    cast.anna.client.send(Server.planning.report_back(cast.seen(first), cast.split((3, 0))))
    cast.beni.client.send(
      Server.planning.report_back(cast.seen(second), cast.split((second_haul, 0)))
    )

    tab = cast.forester.open_tab("/plots/{cast.plot_id}")
    expect tab.is_visible("Beech · {left} Ster left · until Mar 31, 2027")
    expect tab.count(css(".log")) == left and tab.texts(css(".outing b")) == ["9"]
  })
}
