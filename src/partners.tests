import calls { Edit }
import test_tabs { css }
import server/scenarios
import /share/kit { Kit }
import ./fixtures/accounts { admitted, id_of, signed_in }
import ./fixtures/cast { Cast, Neighbor, beeches }
import ./plots
import ./rows/plot { PlotDetails }
import ./main { play }
import ./people
import ./roles { Role }
import ./rows/resident { Profile }
import ./training

with scenarios

test "partners are listed with the fewest unneeded tools first, and then by days in common"
    with test_tabs {
  play(() => {
    cast = Cast()
    _ = cast.add("alois", [:chainsaw, :trailer, :tractor], [:chainsaw])
    _ = cast.add("bare", [], [:chainsaw])
    cast.add("agnes", [], [:chainsaw])
      .set_profile(Profile { tools: [:chainsaw], free_days: [:monday] })
    _ = cast.add("zenzi", [:chainsaw, :winch], [:chainsaw])
    cast.anna.set_tools([:trailer, :winch])

    tab = cast.anna.client.open_tab("/plots")
    expect tab.texts(css(".plot .marked span")) == ["Trailer"]
    expect tab.is_visible("4 possible partners")
    tab.click("Buchenhang")
    expect tab.is_visible("You still need: chainsaw and chainsaw training.")
    expect tab.texts(css(".partners h3")) == ["beni", "agnes", "zenzi", "alois"]
    expect tab.texts(css(".days"))[..2] == ["Both usually free: Sat", "No usual days in common"]
    expect tab.texts(css(".spare")) == [
      "1 unneeded tool between you: winch",
      "1 unneeded tool between you: winch",
      "2 unneeded tools between you: winch × 2",
      "3 unneeded tools between you: trailer, winch, tractor",
    ]
  })
}

test "names that settle a tie are in alphabetical order, with or without an umlaut" {
  play(() => {
    cast = Cast()
    for (joined_as, name) in [("zeller", "Zeller"), ("oettl", "Öttl"), ("ostler", "Ostler")] {
      id = cast.add(joined_as, [:trailer], []).id
      _ = cast.forester.send(Server.people.rename(id, Edit.of(joined_as, name)))
    }

    expect cast.suggested_to(cast.beni) == ["anna", "Ostler", "Öttl", "Zeller"]
  })
}

test "training counts for nothing until it's verified, even one's own" with test_tabs {
  play(() => {
    cast = Cast()
    cilli = cast.add("cilli", [:chainsaw], [])
    cilli.client.send(Server.training.submit(:chainsaw, "Module A"))
    expect cast.suggested_to(cast.anna) == ["beni"]
    expect cilli.client.open_tab("/plots/{cast.plot_id}")
      .is_visible("No single neighbor has all that you lack.")
    cast.forester.send(Server.training.verify(cilli.certificate(:chainsaw)))
    expect cast.suggested_to(cast.anna) == ["beni", "cilli"]
      and cast.suggested_to(cilli) == ["anna"]
  })
}

test "nobody is suggested who has opted out, been disabled or become a forester" with test_tabs {
  play(() => {
    cast = Cast()
    match each("opted out", "disabled", "promoted") {
      "opted out" => cast.beni.set_profile(Profile { tools: [:chainsaw], is_looking: false })
      "disabled" => cast.forester.send(Server.people.set_disabled(cast.beni.id, true))
      else => cast.forester.send(Server.people.set_role(cast.beni.id, :forester))
    }

    tab = cast.anna.client.open_tab("/plots/{cast.plot_id}")
    expect tab.is_visible("Nobody offers this yet: chainsaw and chainsaw training.")
  })
}

test "a disabled forester is only suggested again once they're an enabled resident" {
  play(() => {
    cast = Cast()
    cast.forester.send(Server.people.set_role(cast.beni.id, :forester))
    cast.forester.send(Server.people.set_disabled(cast.beni.id, true))
    cast.forester.send(Server.people.set_role(cast.beni.id, :resident))
    expect cast.suggested_to(cast.anna).is_empty()
    cast.forester.send(Server.people.set_disabled(cast.beni.id, false))
    expect cast.suggested_to(cast.anna) == ["beni"]
  })
}

// Dora has all that the beeches take, so anyone who may be suggested to her is.
fn self_sufficient(cast: Cast) -> Neighbor { cast.add("dora", [:chainsaw, :trailer], [:chainsaw]) }

test "nothing but their own kit or verified training gets a new resident suggested" {
  play(() => {
    cast = Cast()
    (dora, client) = (self_sufficient(cast), admitted(cast.forester, "cilli"))
    cilli = Neighbor { id: id_of(cast.forester, "cilli"), client }
    cilli.client.send(Server.training.submit(:winch, "My uncle"))
    match each("waiting", "refused", "disabled", "promoted") {
      "refused" => cast.forester.send(Server.training.refuse(cilli.certificate(:winch), "No"))
      "disabled" => for is_disabled in [true, false] {
        cast.forester.send(Server.people.set_disabled(cilli.id, is_disabled))
      }
      "promoted" => for role in [Role.forester, :resident] {
        cast.forester.send(Server.people.set_role(cilli.id, role))
      }
      else => {}
    }

    expect cast.suggested_to(dora) == ["anna", "beni"]
    expect cast.propose(dora, cilli, 6) fails e and e.message.contains("aren't looking")

    returned = Neighbor { id: cilli.id, client: signed_in("cilli") }
    if each(true, false) {
      returned.set_profile(Profile {})
    } else {
      cast.forester.send(Server.training.verify(returned.certificate(:winch)))
    }

    expect cast.suggested_to(dora) == ["cilli", "anna", "beni"]
  })
}

test "someone who has only been invited isn't suggested, even after a change of role" {
  play(() => {
    cast = Cast()
    cast.forester.send(Server.people.invite("cilli", "cilli@example.com", :resident))
    for role in [Role.forester, :resident] {
      cast.forester.send(Server.people.set_role(id_of(cast.forester, "cilli"), role))
    }

    expect cast.suggested_to(self_sufficient(cast)) == ["anna", "beni"]
  })
}

test "a partner's card marks just what the resident lacks" with test_tabs {
  play(() => {
    cast = Cast()
    cast.beni.set_tools([:chainsaw, :trailer, :winch])
    tab = cast.anna.client.open_tab("/plots/{cast.plot_id}")
    expect tab.texts(css(".partners .marked span")) == ["Chainsaw", "Chainsaw training"]
  })
}

test "a long list of partners comes eight at a time" with test_tabs {
  play(() => {
    cast = Cast()
    for number in 1..=9 { _ = cast.add("hauler{number}", [:trailer], []) }
    tab = cast.beni.client.open_tab("/plots/{cast.plot_id}")
    expect tab.count(css(".partners h3")) == 8
    tab.click("Show more partners")
    expect tab.count(css(".partners h3")) == 10 and not tab.is_visible("Show more partners")
  })
}

test "a closed plot suggests nobody, and takes no proposals" with test_tabs {
  play(() => {
    cast = Cast()
    cast.close()
    expect not cast.anna.client.open_tab("/plots/{cast.plot_id}").is_visible("beni")
    expect cast.proposed(6) fails e and e.message == "The plot has been closed."
  })
}

test "a plot that takes nothing still takes a partner, and all their tools are unneeded"
    with test_tabs {
  play(() => {
    cast = Cast()
    oaks = PlotDetails { ..beeches(), name: "Eichenweg", needs: Kit {} }
    tab = cast.anna.client.open_tab("/plots/{cast.forester.send(Server.plots.add(oaks))}")
    expect tab.is_visible("Just two pairs of hands.")
    expect tab.is_visible("You have all that it takes, but nobody works alone.")
    expect tab.texts(css(".partners h3")) == ["beni"]
    expect tab.texts(css(".spare")) == ["2 unneeded tools between you: chainsaw, trailer"]
  })
}
