// These scenes follow an outing through the page, in a tab for each person.
import test_tabs { BrowserTab, css }
import server/scenarios { becomes_true, wait }
import ./fixtures/cast { Cast, at_price, offer }
import ./main { play }
import ./planning
import ./rows/resident { Profile }
import ./training

with scenarios

fn badge(tab: BrowserTab) -> Text { tab.texts(css("header .badge")).join("") }

test "an outing is accepted, approved and reported, and everyone sees each step" with test_tabs {
  play(() => {
    cast = Cast()
    cast.anna.set_tools([:chainsaw, :trailer])
    address = "/outings/{cast.proposed(1)}"
    (anna, beni) = (cast.anna.client.open_tab(address), cast.beni.client.open_tab(address))
    expect anna.is_visible("Waiting for beni to answer.") and not anna.is_visible("Accept")
    expect beni.texts(css(".covers strong")) == ["Chainsaw", "Trailer", "Chainsaw training"]
    expect beni.texts(css(".covers small")) == ["anna or beni", "anna", "beni"]
    beni.click("Accept")
    expect beni.texts(css(".passed .word")) == ["Proposed", "Agreed"]
      and not beni.is_visible("Approve")

    cast.forester.open_tab(address).click("Approve")
    expect becomes_true(15s, () => badge(anna) == "Out today")
    anna.reload()
    expect anna.texts(css(".passed .word")) == ["Proposed", "Agreed", "Approved"]
    anna.type("Ster taken by anna", "3")
    anna.type("Ster taken by beni", "2")
    anna.click("Both are back")
    expect badge(anna) == "Done"
    expect anna.texts(css(".history p")) == [
      "anna proposed Mon, Mar 1, with 1 Ster for anna and 0 Ster for beni, at €32.50 per Ster.",
      "beni agreed.",
      "The forester approved the outing.",
      "anna reported both back from Mon, Mar 1, with 3 Ster for anna and 2 Ster for beni.",
    ]
  })
}

test "a proposal is declined with a reason, once, even if the reply is lost" with test_tabs {
  play(() => {
    cast = Cast()
    tab = cast.beni.client.open_tab("/outings/{cast.proposed(6)}")
    tab.click("Decline")
    tab.type("Reason", "My back hurts.")
    tab.set_network(each(:ok, :lost_reply(1), :lost_request(1)))
    tab.click("Decline the outing")
    wait(45s)
    expect badge(tab) == "Declined"
    expect tab.texts(css(".history p"))[1..] == ["beni called it off: My back hurts."]
  })
}

test "an approval that's overtaken by the sale of a tool is refused, and the forester sees why"
    with test_tabs {
  play(() => {
    cast = Cast()
    office = cast.forester.open_tab("/outings/{cast.agreed(6)}")
    office.set_network(:late_request(2s))
    office.click("Approve")
    cast.anna.set_tools([])
    expect becomes_true(15s, () => badge(office) == "Cancelled")
    expect becomes_true(5s, () => office.has_text(css("body"), "changed since you saw it"))
    expect office.is_visible("Cancelled automatically. The pair lacks: trailer.")
  })
}

test "a proposal whose day has been taken says so, in place of offering Accept" with test_tabs {
  play(() => {
    cast = Cast()
    id = cast.propose(cast.add("cilli", [:trailer], []), cast.beni, 6)
    _ = cast.agreed(6)
    tab = cast.beni.client.open_tab("/outings/{id}")
    expect tab.is_visible("beni already has an outing that day.") and not tab.is_visible("Accept")
  })
}

test "a resident's table has only their outings, and the forester's has all, latest first"
    with test_tabs {
  play(() => {
    cast = Cast()
    cilli = cast.add("cilli", [:trailer], [])
    annas = cast.approved(1)
    _ = (cast.propose(cilli, cast.beni, 9), cast.agreed(2))
    wait(48h)
    office = cast.forester.open_tab("/outings")
    expect office.texts(css("td .badge")) == ["Proposed", "Expired", "Not reported back"]

    tab = cilli.client.open_tab("/outings")
    expect tab.count(css(".row-link")) == 1
      and tab.is_visible("cilli and beni")
      and tab.is_visible("Tue, Mar 9, 2027")
    tab.visit("/outings/{annas}")
    expect tab.is_visible("There's no such outing.")
  })
}

test "a declined proposal doesn't show what a neighbor buys after they've stopped looking" {
  play(() => {
    cast = Cast()
    id = cast.proposed(6)
    cast.beni.client.send(Server.planning.call_off(cast.seen(id), "Leave me alone"))
    cast.beni.set_profile(Profile { tools: [:chainsaw], is_looking: false })
    earlier = cast.anna.client.send(Server.outings.one(id))
    cast.beni.set_profile(Profile { tools: [:chainsaw, :trailer], is_looking: false })
    expect cast.anna.client.send(Server.outings.one(id)).covers == earlier.covers
  })
}

test "the outing and the desk show each day's own shares and price" with test_tabs {
  play(() => {
    cast = Cast()
    id = cast.approved(1, shares: (2, 1))
    cast.edit_plot(price: 35.10)
    cast.beni.client.send(
      Server.planning.suggest(cast.seen(id), offer(3, shares: (4, 0)), at_price(price: 35.10))
    )
    cast.accept(cast.anna, id)
    cast.edit_plot(price: 40)
    deals: List<Text> = [
      "2 Ster for anna and 1 Ster for beni, at €32.50 per Ster",
      "4 Ster for beni and 0 Ster for anna, at €35.10 per Ster",
    ]
    expect cast.anna.client.open_tab("/outings/{id}").texts(css(".deal")) == deals
    expect cast.forester.open_tab("/").texts(css(".deal")) == deals.reversed()
  })
}

test "an agreement that nobody approves expires, and can only be moved or called off"
    with test_tabs {
  play(() => {
    cast = Cast()
    id = cast.agreed(2)
    wait(48h)
    tab = cast.anna.client.open_tab("/outings/{id}")
    expect badge(tab) == "Expired" and tab.is_visible("The day passed without an approval.")
    expect tab.texts(css("main button")) == ["Suggest another day or shares", "Call off", "Send"]
    expect tab.count(css("form.report")) == 0 and not tab.is_visible("Who brings what")
  })
}

// ## The first screen

fn days_under(tab: BrowserTab, title: Str) -> List<Text> {
  tab.texts(css("[aria-label=\"{title}\"] b"))
}

test "each person's first screen sorts the outings by what they have to do" with test_tabs {
  play(() => {
    cast = Cast()
    for day in [1, 2, 4, 20] { _ = cast.approved(day) }
    for day in [3, 12, 10, 11] { _ = cast.agreed(day) }
    _ = (cast.proposed(15), cast.propose(cast.beni, cast.anna, 16))
    wait(72h)

    office = cast.forester.open_tab("/")
    expect office.texts(css(".stats dd")) == ["1", "2", "3", "0"]
    expect days_under(office, "Not reported back") == ["1", "2"]
    expect days_under(office, "To approve") == ["10", "11", "12"]
    expect days_under(office, "In the forest today") == ["4"]
    expect days_under(office, "Approved for later") == ["20"]

    anna = cast.anna.client.open_tab("/")
    expect days_under(anna, "Tell the forester when you're back") == ["1", "2", "4"]
    expect days_under(anna, "Waiting for your answer") == ["16"]
    expect days_under(anna, "Coming up") == ["10", "11", "12", "15", "20"]
  })
}

test "a plot appears on a resident's first screen once their training is verified" with test_tabs {
  play(() => {
    cast = Cast()
    cilli = cast.add("cilli", [:chainsaw], []).client
    cilli.send(Server.training.submit(:chainsaw, "Module A"))
    (tab, office) = (cilli.open_tab("/"), cast.forester.open_tab("/"))
    expect tab.texts(css(".checklist small"))
      == ["Chainsaw", "Chainsaw training: to be checked", "Nothing listed yet"]
    expect not tab.is_visible("Buchenhang") and office.texts(css(".stats dd"))[3] == "1"
    office.click("Verify cilli's chainsaw training")
    expect becomes_true(15s, () => tab.is_visible("Buchenhang"))
  })
}
