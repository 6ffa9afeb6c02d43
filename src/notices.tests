import server/scenarios { Checkpoint, checkpoint, kill, set_peer, start, wait }
import ./fixtures { Cast, march }
import ./main { play }
import ./planning

with scenarios

// The first line of each mail to them.
fn mail_to(name: Str, since: Checkpoint) -> List<Text> {
  wait(30s)
  since.outgoing_calls("MAIL {name}@example.com").map(call => Text(call.body.lines()[0]))
}

const off = "This outing is off. Please don't set out."

test "each step is mailed to those who didn't take it, and the forester hears of agreements" {
  play(() => {
    (cast, agreed) = (Cast(), "Both have agreed. It's now up to the forester.")
    since = checkpoint()
    id = cast.proposed(6)
    expect mail_to("beni", since)
      == ["This outing has been proposed, and is waiting for an answer."]
    cast.beni.client.send(Server.planning.accept(cast.seen(id)))
    expect mail_to("forester", since) == [agreed] and mail_to("anna", since) == [agreed]

    later = checkpoint()
    cast.forester.send(Server.planning.approve(cast.seen(id)))
    wait(30s)
    cast.anna.set_tools([])
    expect mail_to(each("anna", "beni"), later) == ["The forester has approved this outing.", off]
  })
}

test "a mail that's held up by an outage and a restart doesn't announce a withdrawn approval" {
  play(() => {
    cast = Cast()
    set_peer("smtp", :down)
    _ = cast.approved(6)
    cast.anna.set_tools([])
    kill()
    since = checkpoint()
    set_peer("smtp", :ok)
    start([])
    wait(15m)
    received = mail_to("beni", since)
    expect received == [off, off, off]
  })
}

test "when an approved outing is moved, the partner is told that its old day is off" {
  play(() => {
    cast = Cast()
    id = cast.approved(6)
    wait(30s)
    since = checkpoint()
    cast.anna.client.send(Server.planning.change_day(cast.seen(id), march(13)))
    expect mail_to("beni", since) == ["The plan for Sat, Mar 6 is off. Please don't set out."]
    expect since.outgoing_calls("MAIL beni@example.com")[0].body.contains("Buchenhang, Sat, Mar 13")
  })
}
