import tasks
import server/scenarios { checkpoint, kill, start, wait }
import ./contact
import ./fixtures/cast { Cast, at_price, beeches, offer }
import ./main { play }
import ./outings
import ./planning { Offer }
import ./plots
import ./rows/plot { PlotDetails }

with scenarios

test "proposing and calling off, over and over, can't bury a neighbor in mail" {
  play(() => {
    (cast, since) = (Cast(), checkpoint())
    for _ in 0..60 {
      reply = cast.anna.client.post_call(
        Server.planning.propose(cast.plot_id, cast.beni.id, offer(6), at_price())
      )
      if reply.status() != 200 { continue }
      cast.anna.client.send(Server.planning.call_off(cast.seen(reply.text_at("")), "Oops"))
    }

    wait(5m)
    expect cast.beni.client.send(Server.outings.list()).size == 40
    expect since.outgoing_calls("MAIL beni@example.com").size == 80
  })
}

test "a whole month can be planned at one sitting, and the limit then lasts until midnight" {
  play(() => {
    cast = Cast()
    cast.edit_plot(steres: 31)
    for day in 1..=30 { _ = cast.approved(day) }
    id = cast.proposed(31)
    elsewhere =
      cast.forester.send(Server.plots.add(PlotDetails { ..beeches(), last_day: april(30) }))
    spare = cast.anna.client.send(
      Server.planning.propose(
        elsewhere,
        cast.beni.id,
        Offer { ..offer(1), day: april(1) },
        at_price(),
      )
    )
    for day in 2..=9 {
      cast.anna.client.send(
        Server.planning.suggest(cast.seen(spare), Offer { ..offer(1), day: april(day) }, at_price())
      )
    }

    kill()
    start([])
    wait(13h + 30m)  // It's 23:30 in Bavaria.
    moving =
      Server.planning.suggest(cast.seen(spare), Offer { ..offer(1), day: april(10) }, at_price())
    expect cast.anna.client.send(moving) fails e
      and e.message == "You've proposed 40 days today. Try again tomorrow."

    // She can do everything else, and Beni has a limit of his own.
    cast.anna.client.send(Server.contact.write(id, "I'm unsure about this one"))
    cast.anna.client.send(Server.planning.call_off(cast.seen(id), "Too much"))
    cast.anna.client.send(Server.planning.accept(cast.seen(cast.propose(cast.beni, cast.anna, 31))))
    wait(1h)
    cast.anna.client.send(moving)
  })
}

fn april(day: Int) -> Date { Date.of(2027, 4, day) else never }

test "the day's messages are counted over all of someone's outings" {
  play(() => {
    cast = Cast()
    ids = [cast.proposed(6), cast.proposed(7)]
    for i in 0..300 {
      cast.anna.client.send(Server.contact.write(ids[i % 2], "Well?"))
    }

    expect cast.anna.client.send(Server.contact.write(ids[0], "Well?")) fails e
      and e.message == "You've written 300 messages today. Try again tomorrow."
    cast.beni.client.send(Server.contact.write(ids[0], "Patience"))
    _ = cast.proposed(8)
  })
}

test "of two proposals that both want the day's last place at once, one gets it" {
  play(() => {
    cast = Cast()
    id = cast.proposed(1)
    for i in 0..38 { cast.suggest(cast.anna, id, 2 + i % 2) }

    racing = [
      cast.anna.client.new_call(
        Server.planning.propose(cast.plot_id, cast.beni.id, offer(10), at_price())
      ),
      cast.anna.client.new_call(Server.planning.suggest(cast.seen(id), offer(11), at_price())),
    ]
    simulate(only: [], () => {
      replies = tasks.map_index(2, i => racing[i].send())
      expect replies.count(reply => reply.status() == 200) == 1
      expect replies.count(reply => reply.contains("proposed 40 days today")) == 1
    })
  })
}
