import test_server
import test_tabs { css, open_tab }
import server/scenarios { TestClient, anonymous, checkpoint, wait }
import ./fixtures/accounts { id_of, invited, joined, mailed_code, signed_in }
import ./fixtures/cast { Cast, Neighbor }
import ./main { play }
import ./people
import ./reset
import ./training

test "a forester invites another, demotes them, and disables them" with scenarios, test_tabs {
  play(() => {
    (office, since) = (signed_in("forester").open_tab("/people"), checkpoint())
    office.click("Invite someone")
    office.type("Their name", "anna")
    office.type("Their email", "anna@example.com")
    office.type("Their role", "Forester")
    office.click("Send invitation")
    anonymous().send(Server.reset.set_password(mailed_code("anna", since), "a-password"))

    anna = signed_in("anna")
    expect anna.send(Server.people.list()).size == 2
    office.click("Manage anna@example.com")
    office.click("Make a resident")
    office.click("Yes")
    expect anna.send(Server.people.list()) fails e and e.kind is :forbidden
    office.click("Manage anna@example.com")
    office.click("Disable account")
    office.click("Yes")
    expect anna.send(Server.people.list()) fails e and e.kind is :signed_out
  })
}

test "someone who is invited again as a resident can take part, whatever they were before"
    with scenarios {
  play(() => {
    cast = Cast()
    cast.forester.send(Server.people.invite("cilli", "cilli@example.com", :resident))
    cast.forester.send(Server.people.set_role(id_of(cast.forester, "cilli"), :forester))
    scenarios.wait(1m)
    (client, id) = invited("cilli")
    cilli = Neighbor { id, client }
    cilli.set_tools([:trailer])
    expect cast.suggested_to(cast.beni) == ["anna", "cilli"]
    expect cast.stage(cast.propose(cilli, cast.beni, 6)) is :proposed
  })
}

test "a resident can't make anyone a forester" with scenarios {
  play(() => {
    (anna, anna_id) = invited("anna")
    inviting = Server.people.invite("beni", "beni@example.com", :forester)
    expect anna.send(inviting) fails e and e.kind is :forbidden
    expect anna.send(Server.people.set_role(anna_id, :forester)) fails e and e.kind is :forbidden
  })
}

test "a forester can disable another, even the first, but not themselves" with scenarios {
  play(() => {
    ((anna, anna_id), first) = (invited("anna", :forester), signed_in("forester"))
    anna.send(Server.people.set_disabled(id_of(anna, "forester"), true))
    expect first.send(Server.people.list()) fails e and e.kind is :signed_out
    expect anna.send(Server.people.set_disabled(anna_id, true)) fails e and e.kind is :forbidden
  })
}

test "the forester's list shows tools and verified training, and a resident can't open it"
    with scenarios, test_tabs {
  play(() => {
    cast = Cast()
    cast.anna.client.send(Server.training.submit(:winch, "Not yet checked"))
    expect cast.forester.open_tab("/people").texts(css(".chips span"))
      == ["Trailer", "Chainsaw", "Chainsaw training"]
    expect cast.anna.client.open_tab("/training").texts(css("h1"))
      == ["That's only for the forester."]
    expect cast.anna.client.open_tab("/people").texts(css("h1"))
      == ["You don't have permission to do that."]
  })
}

test "a withdrawn invitation ends its link, and frees its address and its name"
    with scenarios, test_tabs {
  play(() => {
    (office, since) = (Cast().forester.open_tab("/people"), checkpoint())
    office.click("Invite someone")
    office.type("Their name", "emil")
    office.type("Their email", "emil@example.com")
    office.click("Send invitation")
    code = mailed_code("emil", since)
    expect office.texts(css("tr:has(.badge) strong, td .badge")) == ["emil", "Invited"]

    office.click("Manage emil@example.com")
    office.click("Withdraw invitation")
    expect office.texts(css("td strong")) == ["anna", "beni", "The forester"]
    link = open_tab("/reset#{code}")
    link.type("Password", "a-password")
    link.click("Set password")
    expect link.is_visible("This link has been used or has expired.")

    wait(20m)
    _ = joined("emil")
    office.click("Home")
    expect office.texts(css("[aria-label=\"Waiting to be admitted\"] strong")) == ["emil"]
    expect not office.is_visible("Another account has this name.")
  })
}

test "of two foresters' changes to one account, the last to arrive counts"
    with scenarios, test_tabs {
  play(() => {
    (cast, (deputy, _)) = (Cast(), invited("deputy", :forester))
    cast.forester.send(Server.people.set_disabled(cast.anna.id, true))
    office = cast.forester.open_tab("/people")
    office.click("Manage anna@example.com")
    office.set_network(:lost_request(test_server.every_time))
    office.click("Enable account")
    for is_disabled in [false, true] {
      deputy.send(Server.people.set_disabled(cast.anna.id, is_disabled))
    }

    wait(25s)
    expect disabled_names(deputy) == ["anna"]
    office.set_network(:ok)
    wait(30s)
    expect disabled_names(deputy).is_empty()
  })
}

fn disabled_names(forester: TestClient) -> List<Text> {
  forester.send(Server.people.list()).filter(it => it.is_disabled).map(it => copy it.name)
}
