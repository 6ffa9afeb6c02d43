import server/scenarios { checkpoint, wait }
import ./fixtures { Cast, march }
import ./main { play }
import ./outings
import ./planning

with scenarios

test "proposing and calling off, over and over, can't bury a neighbor in mail" {
  play(() => {
    (cast, since) = (Cast(), checkpoint())
    for _ in 0..60 {
      reply =
        cast.anna.client.post_call(Server.planning.propose(cast.plot_id, cast.beni.id, march(6)))
      if reply.status() != 200 { continue }
      cast.anna.client.send(Server.planning.call_off(cast.seen(reply.text_at("")), "Oops"))
    }

    wait(5m)
    expect cast.beni.client.send(Server.outings.list()).size == 40
    expect since.outgoing_calls("MAIL beni@example.com").size == 80
  })
}
