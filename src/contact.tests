import calls { Edit }
import test_tabs { css }
import server/scenarios { TestClient, becomes_true }
import ./fixtures/cast { Cast }
import ./main { play }
import ./outings
import ./planning

with scenarios

fn phones_shown(viewer: TestClient, id: Str) -> List<Text> {
  viewer.open_tab("/outings/{id}").texts(css(".pair a"))
}

test "a partner sees a phone number only while an outing is agreed" with test_tabs {
  play(() => {
    cast = Cast()
    tab = cast.beni.client.open_tab("/account")
    tab.type("Mobile number", "call me")
    tab.click("Save number")
    expect tab.is_visible("Enter a number such as 0171 2345678.")
    tab.type("Mobile number", "0171 3920042")
    tab.click("Save number")

    id = cast.proposed(6)
    expect phones_shown(cast.anna.client, id).is_empty()
    expect phones_shown(cast.forester, id) == ["0171 3920042"]
    cast.accept(cast.beni, id)
    expect phones_shown(cast.anna.client, id) == ["0171 3920042"]
    cast.beni.client.send(Server.planning.call_off(cast.seen(id), "No time"))
    expect phones_shown(cast.anna.client, id).is_empty()
  })
}

test "tapping a number that begins with (0) dials that zero" with test_tabs {
  play(() => {
    cast = Cast()
    _ = cast.beni.client.send(Server.contact.set_phone(Edit.of("", "(0)171 2345678")))
    tab = cast.anna.client.open_tab("/outings/{cast.agreed(6)}")
    expect tab.attribute(css(".pair a"), "href") == "tel:01712345678"
  })
}

test "the pair can write to each other until the outing is over, and a neighbor never can"
    with test_tabs {
  play(() => {
    cast = Cast()
    id = cast.proposed(6)
    (anna, beni) =
      (cast.anna.client.open_tab("/outings/{id}"), cast.beni.client.open_tab("/outings/{id}"))
    anna.type("Message", "At eight?")
    anna.click("Send")
    expect anna.value("Message") == ""
    expect becomes_true(15s, () => beni.texts(css(".message")) == ["At eight?"])

    writing = Server.contact.write(id, "Hello")
    expect cast.add("cilli", [], []).client.send(writing) fails e and e.kind is :not_found
    cast.beni.client.send(Server.planning.call_off(cast.seen(id), "No"))
    expect cast.anna.client.send(writing) fails e and e.message == "That outing is over."
    expect becomes_true(15s, () => not anna.is_visible("Send"))
  })
}

test "a full history takes no more messages, but the outing can still be called off" {
  play(() => {
    cast = Cast()
    id = cast.proposed(6)
    for _ in 1..300 { cast.anna.client.send(Server.contact.write(id, "Well?")) }
    expect cast.anna.client.send(Server.contact.write(id, "Well?")) fails e
      and e.message.contains("no room")
    cast.beni.client.send(Server.planning.call_off(cast.seen(id), "No"))
  })
}

test "a full history takes no new day either, but the outing can still go ahead" {
  play(() => {
    cast = Cast()
    id = cast.proposed(1)
    for _ in 1..300 { cast.anna.client.send(Server.contact.write(id, "Well?")) }
    expect cast.suggest(cast.beni, id, 7) fails e and e.message.contains("no room")
    cast.accept(cast.beni, id)
    cast.approve(id)
    cast.anna.client.send(Server.planning.report_back(cast.seen(id), cast.split((2, 0))))
    expect cast.anna.client.send(Server.outings.one(id)).history.size == 303
  })
}
