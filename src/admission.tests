import calls { Edit }
import server/scenarios { TestClient, kill, start }
import ./account { joined }
import ./calendar
import ./fixtures { Cast, Neighbor }
import ./main { play }
import ./partners
import ./people { id_of, invited }
import ./plots
import ./training

with scenarios

pub fn admitted(forester: TestClient, name: Str) -> TestClient {
  client = joined(name)
  forester.send(Server.admission.admit(shown_as(id_of(forester, name), name)))
  client
}

fn shown_as(id: Str, name: Str) -> Seen<Applicant> { Seen.of(Applicant { id, name }) }

// Someone who has joined by themselves, and has saved a trailer.
fn newcomer(cast: Cast, name: Str) -> Neighbor {
  client = joined(name)
  joiner = Neighbor { id: id_of(cast.forester, name), client }
  joiner.set_tools([:trailer])
  joiner
}

test "a resident can't get a partner by joining again with another address" {
  play(() => {
    cast = Cast()
    double = newcomer(cast, "beni2")
    _ = double.client.send(Server.account.rename(Edit.of("beni2", "beni")))
    expect cast.propose(cast.beni, double, 6) fails e and e.kind is :invalid
    expect cast.propose(double, cast.beni, 6) fails e and e.kind is :forbidden
  })
}

fn partner_count(cast: Cast, asker: Neighbor) -> Int? {
  asker.client.send(Server.plots.list())[0].1?.partner_count
}

test "someone who joins isn't suggested, counted or asked until the forester admits them" {
  play(() => {
    cast = Cast()
    cilli = newcomer(cast, "cilli")
    kill()
    start([])
    expect cast.suggested_to(cast.beni) == ["anna"] and partner_count(cast, cast.beni) == 1
    expect cast.propose(cast.beni, cilli, 6) fails e and e.message.contains("aren't looking")
    expect cast.beni.client.send(Server.calendar.choices(cast.plot_id, cilli.id)) fails e
      and e.message.contains("aren't looking")

    expect cilli.client.send(Server.partners.search(cast.plot_id)) is none
    expect partner_count(cast, cilli) is none
    expect cast.propose(cilli, cast.beni, 6) fails e
      and e.message == "The forester hasn't admitted you yet."
    expect cilli.client.send(Server.calendar.choices(cast.plot_id, cast.beni.id)) fails e
      and e.kind is :forbidden

    admitting = Server.admission.admit(shown_as(cilli.id, "cilli"))
    for caller in [copy cast.anna, copy cilli] {
      expect caller.client.send(admitting) fails e and e.kind is :forbidden
    }

    cast.forester.send(admitting)
    expect cast.suggested_to(cast.beni) == ["anna", "cilli"] and partner_count(cast, cast.beni) == 2
    expect cast.stage(cast.propose(cilli, cast.beni, 6)) is :proposed
  })
}

test "someone who is waiting can send a certificate, which is only verified once they're admitted" {
  play(() => {
    cast = Cast()
    cilli = newcomer(cast, "cilli")
    cilli.client.send(Server.training.submit(:winch, "Kelheim"))
    expect cast.forester.send(Server.training.verify(cilli.certificate(:winch))) fails e
      and e.message == "Admit them before you verify their training."
    cast.forester.send(Server.admission.admit(shown_as(cilli.id, "cilli")))
    cast.forester.send(Server.training.verify(cilli.certificate(:winch)))
  })
}

test "someone who is invited doesn't wait" {
  play(() => {
    (cast, (client, id)) = (Cast(), invited("dora"))
    Neighbor { id, client }.set_tools([:trailer])
    expect cast.suggested_to(cast.beni) == ["anna", "dora"]
  })
}

test "making someone a forester admits them for good, and no other change to their account does" {
  change = each("promoted", "made a resident", "disabled", "invited")
  play(() => {
    cast = Cast()
    (forester, id) = (cast.forester, newcomer(cast, "cilli").id)
    match change {
      "promoted" => forester.send(Server.people.set_role(id, :forester))
      "disabled" => {
        forester.send(Server.people.set_disabled(id, true))
        expect forester.send(Server.admission.admit(shown_as(id, "cilli"))) fails e
          and e.message == "They're no longer waiting."
        forester.send(Server.people.set_disabled(id, false))
      }
      "invited" => {
        expect forester.send(Server.people.invite("cilli", "cilli@example.com", :resident)) fails e
          and e.code == "taken"
      }
      else => {}
    }

    forester.send(Server.people.set_role(id, :resident))
    expect cast.suggested_to(cast.beni).has("cilli") == (change == "promoted")
  })
}
