import calls { Edit }
import tasks
import test_tabs { css }
import server/scenarios { wait }
import ./book
import ./fixtures/cast { Cast, beeches }
import ./main { play }
import ./planning
import ./plots
import ./reports
import ./rows/plot { PlotDetails }

with scenarios

test "proposals hold nothing, and agreements can take no more than is free" with test_tabs {
  play(() => {
    cast = Cast()
    others = cast.second_pair()
    (cilli, dora) = (copy others.anna, copy others.beni)
    expect cast.proposed(6, shares: (6, 5)) fails e
      and e.message == "That's 11 Ster, and the plot has 10 free."
    (first, second) = (cast.proposed(6, shares: (4, 3)), others.proposed(13, shares: (2, 2)))
    expect cast.supply() == (10, 10)

    cast.accept(cast.beni, first)
    expect cast.supply() == (10, 3)
    expect cast.accept(dora, second) fails e
      and e.message == "That's 4 Ster, and the plot has 3 free."
    expect dora.client.open_tab("/outings/{second}")
      .is_visible("That's 4 Ster, and the plot has 3 free.")
    home = cast.anna.client.open_tab("/")
    expect home.texts(css(".supply")) == ["3 Ster free · €32.50 per Ster"]

    cast.suggest(dora, second, 13, shares: (3, 0))
    cast.accept(cilli, second)
    expect cast.supply() == (10, 0)
    home.reload()
    expect home.count(css(".plot")) == 0
    home.visit("/plots")
    expect home.texts(css(".open .supply .badge")) == ["No wood free"]
    home.click("Buchenhang")
    expect home.is_visible("No wood free")
  })
}

test "of two pairs who accept more than is free between them at once, one succeeds" {
  play(() => {
    cast = Cast()
    others = cast.second_pair()
    racing = [
      cast.beni.client.new_call(
        Server.planning.accept(cast.seen(cast.proposed(6, shares: (4, 3))))
      ),
      others.beni.client.new_call(
        Server.planning.accept(cast.seen(others.proposed(13, shares: (2, 2))))
      ),
    ]
    simulate(only: [], () => {
      replies = tasks.map_index(2, i => racing[i].send())
      (loser, free) = if replies[0].status() == 200 { (1, 3) } else { (0, 6) }
      expect replies[1 - loser].status() == 200 and replies[loser].contains("has {free} free")
      expect cast.supply() == (10, free)
    })
  })
}

test "an agreement lets go of its wood when it expires, and an approval doesn't" {
  is_approved = each(false, true)
  play(() => {
    cast = Cast()
    id = cast.agreed(1, shares: (4, 3))
    if is_approved { cast.approve(id) }
    wait(13h + 30m)  // It's 23:30 in Bavaria.
    expect cast.supply() == (10, 3)
    wait(1h)
    expect cast.supply() == (10, if is_approved { 3 } else { 10 })
  })
}

test "calling off lets go of the wood, unless the approved day has come" {
  (day, free) = each((1, 3), (2, 10))
  play(() => {
    cast = Cast()
    id = cast.approved(day, shares: (4, 3))
    cast.beni.client.send(Server.planning.call_off(cast.seen(id), "Rain"))
    expect cast.supply() == (10, free)
  })
}

test "a day that has come holds its wood after it's moved, against its own outing's agreement too" {
  play(() => {
    cast = Cast()
    id = cast.approved(1, shares: (4, 3))
    expect cast.suggest(cast.anna, id, 1, shares: (5, 3)) fails e
      and e.message.contains("another day too")
    cast.suggest(cast.anna, id, 4, shares: (5, 5))
    cast.suggest(cast.anna, id, 3, shares: (4, 3))
    expect cast.accept(cast.beni, id) fails e
      and e.message == "That's 7 Ster, and the plot has 3 free."
    cast.anna.client.send(Server.reports.report_voided_day(id, 0, cast.split((0, 0))))
    expect cast.supply() == (10, 10)
    cast.accept(cast.beni, id)
    expect cast.supply() == (10, 3)
    expect cast.forester.send(Server.book.between(none, none)).accounts.is_empty()
  })
}

test "a lower amount leaves the plot short, until the pair settle for less" with test_tabs {
  play(() => {
    cast = Cast()
    id = cast.approved(6, shares: (4, 3))
    cast.edit_plot(steres: 5)
    expect cast.stage(id) is :approved and cast.supply() == (5, 0)
    expect cast.forester.open_tab("/").texts(css(".short li a, .short li small"))
      == ["Buchenhang", "Short by 2 Ster"]
    expect cast.anna.client.send(Server.plots.short()) fails e and e.kind is :forbidden
    expect cast.suggest(cast.anna, id, 6, shares: (3, 3)) fails e
      and e.message == "That's 6 Ster, and the plot has 5 free."

    cast.suggest(cast.anna, id, 6, shares: (3, 2))
    expect cast.supply() == (5, 5) and cast.forester.open_tab("/").count(css(".short")) == 0
    cast.accept(cast.beni, id)
    expect cast.supply() == (5, 0) and cast.shortfalls() == []
  })
}

test "an approval and a lower amount at once leave the plot short either way" {
  play(() => {
    cast = Cast()
    id = cast.agreed(6, shares: (4, 3))
    lowering = Edit.of(beeches(), PlotDetails { ..beeches(), steres: 5 })
    racing = [
      cast.forester.new_call(Server.planning.approve(cast.seen(id))),
      cast.forester.new_call(Server.plots.update(cast.plot_id, lowering)),
    ]
    simulate(only: [], () => {
      replies = tasks.map_index(2, i => racing[i].send())
      expect if replies[0].status() == 200 {
        cast.stage(id) is :approved
      } else {
        replies[0].contains("short of wood") and cast.stage(id) is :agreed
      }

      expect cast.shortfalls() == [2]
    })
  })
}
