import calls { Edit }
import server/scenarios
import ./account { joined }
import ./fixtures { Cast, Neighbor }
import ./main { play }
import ./people { id_of }

with scenarios

// Someone who has joined by themselves, and has saved a trailer.
fn newcomer(cast: Cast, name: Str) -> Neighbor {
  client = joined(name)
  joiner = Neighbor { id: id_of(cast.forester, name), client }
  joiner.set_tools([:trailer])
  joiner
}

test "a resident can't get a partner by joining again with another address" {
  play(() => {
    cast = Cast()
    double = newcomer(cast, "beni2")
    _ = double.client.send(Server.account.rename(Edit.of("beni2", "beni")))
    expect cast.propose(cast.beni, double, 6) fails e and e.kind is :invalid
    expect cast.propose(double, cast.beni, 6) fails e and e.kind is :forbidden
  })
}
