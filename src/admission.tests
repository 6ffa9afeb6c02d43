import calls { Edit }
import tasks
import test_tabs { BrowserTab, css }
import server/scenarios { TestClient, becomes_true, checkpoint, kill, set_peer, start, wait }
import ./account
import ./calendar
import ./fixtures/accounts { admit, admitted, invited, shown_as, signed_in }
import ./fixtures/cast { Cast, Neighbor }
import ./fixtures/inboxes { after_earlier_mail, mail_to }
import ./main { play }
import ./partners
import ./people
import ./plots
import ./training

with scenarios

test "a resident can't get a partner by joining again with another address" {
  play(() => {
    cast = Cast()
    double = cast.add_newcomer("beni2")
    _ = double.client.send(Server.account.rename(Edit.of("beni2", "beni")))
    expect cast.propose(cast.beni, double, 6) fails e and e.kind is :invalid
    expect cast.propose(double, cast.beni, 6) fails e and e.kind is :forbidden
  })
}

fn partner_count(cast: Cast, asker: Neighbor) -> Int? {
  asker.client.send(Server.plots.list())[0].1?.partner_count
}

test "someone who joins isn't suggested, counted or asked until the forester admits them" {
  play(() => {
    cast = Cast()
    cilli = cast.add_newcomer("cilli")
    kill()
    start([])
    expect cast.suggested_to(cast.beni) == ["anna"] and partner_count(cast, cast.beni) == 1
    expect cast.propose(cast.beni, cilli, 6) fails e and e.message.contains("aren't looking")
    expect cast.beni.client.send(Server.calendar.choices(cast.plot_id, cilli.id)) fails e
      and e.message.contains("aren't looking")

    expect cilli.client.send(Server.partners.search(cast.plot_id)) is none
    expect partner_count(cast, cilli) is none
    expect cast.propose(cilli, cast.beni, 6) fails e
      and e.message == "The forester hasn't admitted you yet."
    expect cilli.client.send(Server.calendar.choices(cast.plot_id, cast.beni.id)) fails e
      and e.kind is :forbidden

    admitting = Server.admission.admit(shown_as(cilli.id, "cilli"))
    for caller in [copy cast.anna, copy cilli] {
      expect caller.client.send(admitting) fails e and e.kind is :forbidden
    }

    cast.forester.send(admitting)
    expect cast.suggested_to(cast.beni) == ["anna", "cilli"] and partner_count(cast, cast.beni) == 2
    expect cast.stage(cast.propose(cilli, cast.beni, 6)) is :proposed
  })
}

test "someone who is waiting can send a certificate, which is only verified once they're admitted" {
  play(() => {
    cast = Cast()
    cilli = cast.add_newcomer("cilli")
    cilli.client.send(Server.training.submit(:winch, "Kelheim"))
    expect cast.forester.send(Server.training.verify(cilli.certificate(:winch))) fails e
      and e.message == "Admit them before you verify their training."
    admit(cast.forester, "cilli")
    cast.forester.send(Server.training.verify(cilli.certificate(:winch)))
  })
}

test "someone who is invited doesn't wait" {
  play(() => {
    (cast, (client, id)) = (Cast(), invited("dora"))
    Neighbor { id, client }.set_tools([:trailer])
    expect cast.suggested_to(cast.beni) == ["anna", "dora"]
  })
}

test "making someone a forester admits them for good, and no other change to their account does" {
  change = each("promoted", "made a resident", "disabled", "invited")
  play(() => {
    cast = Cast()
    (forester, id) = (cast.forester, cast.add_newcomer("cilli").id)
    match change {
      "promoted" => forester.send(Server.people.set_role(id, :forester))
      "disabled" => {
        forester.send(Server.people.set_disabled(id, true))
        expect forester.send(Server.admission.admit(shown_as(id, "cilli"))) fails e
          and e.message == "They're no longer waiting."
        forester.send(Server.people.set_disabled(id, false))
      }
      "invited" => {
        expect forester.send(Server.people.invite("cilli", "cilli@example.com", :resident)) fails e
          and e.code == "taken"
      }
      else => {}
    }

    forester.send(Server.people.set_role(id, :resident))
    expect cast.suggested_to(cast.beni).has("cilli") == (change == "promoted")
  })
}

// ## Names

test "a resident who has been admitted can't take the forester's name" {
  play(() => {
    karl = admitted(signed_in("forester"), "karl")
    expect karl.send(Server.account.rename(Edit.of("karl", "The forester"))) fails e
      and e.kind is :forbidden
    expect karl.send(Server.account.me()).name == "karl"
  })
}

test "a name is its owner's to change until they're admitted, and then the forester's"
    with test_tabs {
  play(() => {
    cast = Cast()
    karl = cast.add_newcomer("karl")
    tab = karl.client.open_tab("/account")
    tab.type("Your name", "Karl")
    tab.click("Save name")
    cast.forester.send(Server.admission.admit(shown_as(karl.id, "Karl")))
    expect becomes_true(15s, () => tab.is_visible("Only the forester can change your name."))
    expect not tab.is_visible("Save name")
    for caller in [copy karl, copy cast.anna] {
      expect caller.client.send(Server.people.rename(karl.id, Edit.of("Karl", "Max"))) fails e
        and e.kind is :forbidden
    }

    office = cast.forester.open_tab("/people")
    office.click("Manage karl@example.com")
    office.click("Change name")
    office.type("Their name", "Karl Huber")
    office.click("Save name")
    expect cast.suggested_to(cast.beni) == ["anna", "Karl Huber"]
    expect cast.forester.send(Server.people.rename(karl.id, Edit.of("Karl", "Max"))) fails e
      and e.code == "changed_elsewhere"
    expect cast.forester.send(Server.people.rename("nobody", Edit.of("Karl", "Max"))) fails e
      and e.kind is :not_found
  })
}

test "of an admission and a new name at once, just one goes through" {
  play(() => {
    cast = Cast()
    karl = cast.add_newcomer("karl")
    racing = [
      cast.forester.new_call(Server.admission.admit(shown_as(karl.id, "karl"))),
      karl.client.new_call(Server.account.rename(Edit.of("karl", "anna"))),
    ]
    simulate(only: [], () => {
      replies = tasks.map_index(2, i => racing[i].send())
      expect replies.count(reply => reply.status() == 200) == 1
      me = karl.client.send(Server.account.me())
      expect me.name == if me.is_admitted { "karl" } else { "anna" }
    })
  })
}

// ## Mail

const welcome = "The forester has admitted you to Firewood Work Partners."

test "of two foresters who admit someone at once, one does, and one mail is sent" {
  play(() => {
    (cast, (deputy, _)) = (Cast(), invited("deputy", :forester))
    admitting = Server.admission.admit(shown_as(cast.add_newcomer("cilli").id, "cilli"))
    (racing, since) =
      ([cast.forester.new_call(admitting), deputy.new_call(admitting)], checkpoint())
    simulate(only: [], () => {
      replies = tasks.map_index(2, i => racing[i].send())
      expect replies.count(reply => reply.status() == 200) == 1
      expect replies.count(reply => reply.contains("no longer waiting")) == 1
      expect mail_to("cilli", since) == [welcome]
    })
  })
}

test "being made a forester is only mailed as an admission if it ends a wait" {
  play(() => {
    cast = Cast()
    cilli = cast.add_newcomer("cilli")
    since = after_earlier_mail()
    for id in [copy cast.anna.id, copy cilli.id] {
      cast.forester.send(Server.people.set_role(id, :forester))
    }

    expect mail_to("cilli", since) == [welcome] and mail_to("anna", since).is_empty()
  })
}

test "a welcome outlasts an outage and a restart, unless the account is disabled meanwhile" {
  is_disabled = each(false, true)
  play(() => {
    cast = Cast()
    cilli = cast.add_newcomer("cilli")
    set_peer("smtp", :down)
    admit(cast.forester, "cilli")
    cast.forester.send(Server.people.set_disabled(cilli.id, is_disabled))
    wait(30s)
    kill()
    since = checkpoint()
    set_peer("smtp", :ok)
    start([])
    wait(15m)
    expect mail_to("cilli", since).size == if is_disabled { 0 } else { 1 }
  })
}

// ## The page

fn on_waiting_list(office: BrowserTab, selector: Str) -> List<Text> {
  office.texts(css("[aria-label=\"Waiting to be admitted\"] {selector}"))
}

test "the first screen says that someone is waiting, until they're admitted at the desk"
    with test_tabs {
  play(() => {
    cast = Cast()
    cilli = cast.add_newcomer("cilli").client
    cilli.send(Server.training.submit(:winch, "Kelheim"))
    tab = cilli.open_tab("/plots")
    expect tab.texts(css(".plot .marked span")) == ["Trailer"]
      and tab.count(css(".plot .status")) == 0
    tab.click("Buchenhang")
    expect tab.is_visible("You can look for a partner once the forester has admitted you.")
    expect not tab.screen().contains("beni")
    tab.click("Home")
    expect tab.is_visible("You're waiting for the forester to admit you")
    expect tab.texts(css(".alert")).is_empty()

    expect cast.forester.open_tab("/people").texts(css("td .badge")) == ["Not admitted"]
    office = cast.forester.open_tab("/")
    expect on_waiting_list(office, "small") == ["cilli@example.com"]
    expect not office.is_visible("Verify cilli's winch training")
    office.click("Admit cilli@example.com")
    expect not office.is_visible("Waiting to be admitted")
    expect office.is_visible("Verify cilli's winch training")
    expect becomes_true(15s, () => tab.is_visible("Plots that you have a partner for"))
    expect not tab.screen().contains("waiting")
  })
}

test "nobody is admitted under a name that the forester hasn't seen" with test_tabs {
  play(() => {
    cast = Cast()
    karl = cast.add_newcomer("karl")
    _ = karl.client.send(Server.account.rename(Edit.of("karl", "ANNA")))
    office = cast.forester.open_tab("/")
    expect on_waiting_list(office, "strong") == ["ANNA"]
    expect on_waiting_list(office, "small") == ["karl@example.com"]
    expect on_waiting_list(office, ".alert") == ["Another account has this name."]

    office.set_network(:late_request(2s))
    office.click("Admit karl@example.com")
    _ = karl.client.send(Server.account.rename(Edit.of("ANNA", "Karl")))
    expect becomes_true(15s, () => office.has_text(css("body"), "changed since you saw it"))
    office.set_network(:ok)
    expect becomes_true(15s, () => on_waiting_list(office, "strong") == ["Karl"])
    expect on_waiting_list(office, ".alert").is_empty() and cast.suggested_to(cast.beni) == ["anna"]

    // The new name took the mark away, which moved the button.
    wait(1s)
    office.click("Admit karl@example.com")
    expect cast.suggested_to(cast.beni) == ["anna", "Karl"]
  })
}

test "someone who is disabled at the desk leaves it, until they're enabled" with test_tabs {
  play(() => {
    cast = Cast()
    (cilli, office) = (cast.add_newcomer("cilli"), cast.forester.open_tab("/"))
    office.click("Disable cilli@example.com")
    office.click("Yes")
    expect not office.is_visible("Waiting to be admitted")
    expect cilli.client.send(Server.account.me()) fails e and e.kind is :signed_out
    cast.forester.send(Server.people.set_disabled(cilli.id, false))
    expect becomes_true(15s, () => on_waiting_list(office, "strong") == ["cilli"])
  })
}
