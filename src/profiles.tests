import test_tabs { css }
import server/scenarios
import ./fixtures/accounts { admitted, id_of, joined, signed_in }
import ./fixtures/cast { Cast, Neighbor }
import ./main { play }
import ./training

with scenarios

test "a resident lists their tools and days" with test_tabs {
  play(() => {
    anna = joined("anna")
    tab = anna.open_tab("/")
    tab.click("My kit")
    for box in ["Winch", "Trailer", "Sat"] { tab.click(box) }
    tab.click("Save")
    expect anna.send(Server.profiles.mine())
      == Profile { tools: [:trailer, :winch], free_days: [:saturday] }
    tab.reload()
    expect tab.is_checked("Winch") and not tab.is_checked("Chainsaw")
  })
}

test "a tool that's sent twice is saved once, and a save from an old screen is refused" {
  play(() => {
    anna = joined("anna")
    saved =
      anna.send(Server.profiles.save(Edit.of(Profile {}, Profile { tools: [:winch, :winch] })))
    expect saved.tools == [:winch]
    late = Edit.of(Profile {}, Profile { tools: [:trailer] })
    expect anna.send(Server.profiles.save(late)) fails e and e.code == "changed_elsewhere"
  })
}

test "a forester has no kit" with test_tabs {
  play(() => {
    forester = signed_in("forester")
    expect not forester.open_tab("/").has_text(css("nav"), "My kit")
    expect forester.send(Server.profiles.save(Edit.of(Profile {}, Profile {}))) fails e
      and e.kind is :forbidden
  })
}

test "a new resident is told that they aren't suggested until they save their kit" with test_tabs {
  play(() => {
    tab = admitted(signed_in("forester"), "anna").open_tab("/")
    expect tab.texts(css(".alert"))
      == ["You aren't being suggested as a partner. Save your kit, even if it's empty."]
    tab.click("My kit")
    tab.click("Save")
    tab.click("Home")
    expect tab.is_visible("Your tools") and tab.texts(css(".alert")).is_empty()
  })
}

test "the first screen warns a resident just when their neighbors can't find them" with test_tabs {
  saved: Profile? = each(none, Profile {}, Profile { is_looking: false })
  training = each("none", "sent", "verified", "refused")
  play(() => {
    cast = Cast()
    cast.beni.set_tools([:chainsaw, :trailer])  // Anyone will now do for him.
    client = admitted(cast.forester, "cilli")
    cilli = Neighbor { id: id_of(cast.forester, "cilli"), client }
    if saved is some(profile) { cilli.set_profile(profile) }
    if training != "none" { client.send(Server.training.submit(:winch, "Kelheim")) }
    if training == "verified" {
      cast.forester.send(Server.training.verify(cilli.certificate(:winch)))
    } else if training == "refused" {
      cast.forester.send(Server.training.refuse(cilli.certificate(:winch), "Illegible"))
    }

    is_warned = client.open_tab("/").has_text(css("aside"), "You aren't being suggested")
    expect is_warned == not cast.suggested_to(cast.beni).has("cilli")
  })
}
