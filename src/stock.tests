import calls { Edit }
import tasks
import test_tabs { css }
import server/scenarios { wait }
import ./book
import ./fixtures/cast { Cast, Figures, Neighbor, at_price, beeches, offer }
import ./main { play }
import ./planning
import ./plots
import ./reports
import ./rows/plot { PlotDetails }

with scenarios

// What's left and what's free.
pub fn supply(cast: Cast) -> (Int, Int) {
  plot = cast.anna.client.send(Server.plots.one(cast.plot_id))
  (plot.steres_left, plot.steres_free)
}

pub fn shortfalls(cast: Cast) -> List<Int> {
  cast.forester.send(Server.plots.short()).map(it => it.shortfall)
}

// The same plot, with Cilli in Anna's place and Dora in Beni's.
pub fn second_pair(cast: Cast) -> Cast {
  Cast {
    ..cast,
    anna: cast.add("cilli", [:trailer], []),
    beni: cast.add("dora", [:chainsaw], [:chainsaw]),
  }
}

fn suggest(cast: Cast, who: Neighbor, id: Str, day: Int, shares: Figures) {
  who.client.send(Server.planning.suggest(cast.seen(id), offer(day, shares: shares), at_price()))
}

fn accept(cast: Cast, who: Neighbor, id: Str) {
  who.client.send(Server.planning.accept(cast.seen(id)))
}

test "proposals hold nothing, and agreements can take no more than is free" with test_tabs {
  play(() => {
    cast = Cast()
    others = second_pair(cast)
    (cilli, dora) = (copy others.anna, copy others.beni)
    expect cast.proposed(6, shares: (6, 5)) fails e
      and e.message == "That's 11 Ster, and the plot has 10 free."
    (first, second) = (cast.proposed(6, shares: (4, 3)), others.proposed(13, shares: (2, 2)))
    expect supply(cast) == (10, 10)

    accept(cast, cast.beni, first)
    expect supply(cast) == (10, 3)
    expect accept(cast, dora, second) fails e
      and e.message == "That's 4 Ster, and the plot has 3 free."
    expect dora.client.open_tab("/outings/{second}")
      .is_visible("That's 4 Ster, and the plot has 3 free.")
    home = cast.anna.client.open_tab("/")
    expect home.texts(css(".supply")) == ["3 Ster free · €32.50 per Ster"]

    suggest(cast, dora, second, 13, (3, 0))
    accept(cast, cilli, second)
    expect supply(cast) == (10, 0)
    home.reload()
    expect home.count(css(".plot")) == 0
    home.visit("/plots")
    expect home.texts(css(".open .supply .badge")) == ["No wood free"]
    home.click("Buchenhang")
    expect home.is_visible("No wood free")
  })
}

test "of two pairs who accept more than is free between them at once, one succeeds" {
  play(() => {
    cast = Cast()
    others = second_pair(cast)
    racing = [
      cast.beni.client.new_call(
        Server.planning.accept(cast.seen(cast.proposed(6, shares: (4, 3))))
      ),
      others.beni.client.new_call(
        Server.planning.accept(cast.seen(others.proposed(13, shares: (2, 2))))
      ),
    ]
    simulate(only: [], () => {
      replies = tasks.map_index(2, i => racing[i].send())
      (loser, free) = if replies[0].status() == 200 { (1, 3) } else { (0, 6) }
      expect replies[1 - loser].status() == 200 and replies[loser].contains("has {free} free")
      expect supply(cast) == (10, free)
    })
  })
}

test "an agreement lets go of its wood when it expires, and an approval doesn't" {
  is_approved = each(false, true)
  play(() => {
    cast = Cast()
    id = cast.agreed(1, shares: (4, 3))
    if is_approved { cast.forester.send(Server.planning.approve(cast.seen(id))) }
    wait(13h + 30m)  // It's 23:30 in Bavaria.
    expect supply(cast) == (10, 3)
    wait(1h)
    expect supply(cast) == (10, if is_approved { 3 } else { 10 })
  })
}

test "calling off lets go of the wood, unless the approved day has come" {
  (day, free) = each((1, 3), (2, 10))
  play(() => {
    cast = Cast()
    id = cast.approved(day, shares: (4, 3))
    cast.beni.client.send(Server.planning.call_off(cast.seen(id), "Rain"))
    expect supply(cast) == (10, free)
  })
}

test "a day that has come holds its wood after it's moved, against its own outing's agreement too" {
  play(() => {
    cast = Cast()
    id = cast.approved(1, shares: (4, 3))
    expect suggest(cast, cast.anna, id, 1, (5, 3)) fails e and e.message.contains("another day too")
    suggest(cast, cast.anna, id, 4, (5, 5))
    suggest(cast, cast.anna, id, 3, (4, 3))
    expect accept(cast, cast.beni, id) fails e
      and e.message == "That's 7 Ster, and the plot has 3 free."
    cast.anna.client.send(Server.reports.report_voided_day(id, 0, cast.split((0, 0))))
    expect supply(cast) == (10, 10)
    accept(cast, cast.beni, id)
    expect supply(cast) == (10, 3)
    expect cast.forester.send(Server.book.between(none, none)).accounts.is_empty()
  })
}

test "a lower amount leaves the plot short, until the pair settle for less" with test_tabs {
  play(() => {
    cast = Cast()
    id = cast.approved(6, shares: (4, 3))
    cast.edit_plot(steres: 5)
    expect cast.stage(id) is :approved and supply(cast) == (5, 0)
    expect cast.forester.open_tab("/").texts(css(".short li a, .short li small"))
      == ["Buchenhang", "Short by 2 Ster"]
    expect cast.anna.client.send(Server.plots.short()) fails e and e.kind is :forbidden
    expect suggest(cast, cast.anna, id, 6, (3, 3)) fails e
      and e.message == "That's 6 Ster, and the plot has 5 free."

    suggest(cast, cast.anna, id, 6, (3, 2))
    expect supply(cast) == (5, 5) and cast.forester.open_tab("/").count(css(".short")) == 0
    accept(cast, cast.beni, id)
    expect supply(cast) == (5, 0) and shortfalls(cast) == []
  })
}

test "an approval and a lower amount at once leave the plot short either way" {
  play(() => {
    cast = Cast()
    id = cast.agreed(6, shares: (4, 3))
    lowering = Edit.of(beeches(), PlotDetails { ..beeches(), steres: 5 })
    racing = [
      cast.forester.new_call(Server.planning.approve(cast.seen(id))),
      cast.forester.new_call(Server.plots.update(cast.plot_id, lowering)),
    ]
    simulate(only: [], () => {
      replies = tasks.map_index(2, i => racing[i].send())
      expect if replies[0].status() == 200 {
        cast.stage(id) is :approved
      } else {
        replies[0].contains("short of wood") and cast.stage(id) is :agreed
      }

      expect shortfalls(cast) == [2]
    })
  })
}
