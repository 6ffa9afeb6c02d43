// The order in which a slow or failing relay accepts each person's mail.
import server/scenarios { Checkpoint, checkpoint, now, set_peer, wait }
import ./fixtures { Cast }
import ./main { play }
import ./planning
import ./stock { second_pair }

with scenarios

// A scene only records when a mail reaches the relay, so this remembers when the relay was slow.
data Relay { since: Checkpoint, slow_spells: List<(Int, Int)> = [] }

fn Relay.new() -> Relay {
  wait(30s)
  Relay { since: checkpoint() }
}

// The relay takes 20 seconds to accept each mail that reaches it during the step or a second after.
fn Relay.slowly(edit self, step: fn()) {
  began = now()
  set_peer("smtp", :slow(20s), optional: true)
  step()
  wait(1s)
  set_peer("smtp", :ok, optional: true)
  @slow_spells.push((began, now()))
}

data Accepted { at: Int, subject: Text, body: Text }

// Someone's mail, in the order that the relay has accepted it or will.
fn Relay.accepted(self, name: Str) -> List<Accepted> {
  @since.outgoing_calls("MAIL {name}@example.com")
    .map(call => {
      was_slow = @slow_spells.any(((began, ended)) => began <= call.at < ended)
      at = if was_slow { call.at + 20_000 } else { call.at }
      Accepted { at, subject: call.header("subject"), body: call.body }
    })
    .sorted_by(it => it.at)
}

test "a slow approval isn't overtaken by its cancellation, and holds up no other pair's mail" {
  play(() => {
    cast = Cast()
    (others, id) = (second_pair(cast), cast.agreed(6))
    var relay = Relay()
    began = now()
    relay.slowly(() => cast.forester.send(Server.planning.approve(cast.seen(id))))
    wait(6s)
    cast.forester.send(Server.planning.call_off(cast.seen(id), "Storm"))
    wait(1s)
    _ = others.proposed(13)
    wait(1m)
    expect relay.accepted("dora").map(it => it.at < began + 20_000) == [true]
    for name in ["anna", "beni"] {
      expect relay.accepted(name).map(it => copy it.subject)
        == ["Outing on Sat, Mar 6: Approved", "Outing on Sat, Mar 6: Cancelled"]
    }
  })
}
