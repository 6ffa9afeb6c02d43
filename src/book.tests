import calls { Edit }
import test_tabs { BrowserTab, css }
import server/scenarios { anonymous, kill, start, wait }
import /share/wood { Split }
import ./fixtures/cast { Cast, Figures, at_price, march, offer }
import ./main { play }
import ./people
import ./planning
import ./reports

with scenarios

// The grand totals, and then each account's name and totals.
fn totals(tab: BrowserTab) -> List<Text> { tab.texts(css(".stats dd, .account h2, .total")) }

fn rows(tab: BrowserTab) -> List<Text> {
  tab.texts(css("tbody td")).chunks(5).map(cells => cells.join(" | "))
}

fn work(cast: Cast, day: Int, taken: Figures) -> Text {
  id = cast.approved(day)
  cast.forester.send(Server.planning.report_back(cast.seen(id), cast.split(taken)))
  id
}

test "the book bills each day at its own price, to residents who may since have left"
    with test_tabs {
  play(() => {
    cast = Cast()
    (cilli, dora) = (cast.add("cilli", [:trailer], []), cast.add("dora", [:chainsaw], [:chainsaw]))
    first = cast.approved(1, shares: (2, 1))
    wait(2h)
    cast.beni.client.send(Server.planning.call_off(cast.seen(first), "Tired"))
    cast.edit_plot(price: 35.10)
    second = cast.anna.client.send(
      Server.planning.propose(
        cast.plot_id,
        dora.id,
        offer(3, shares: (1, 3)),
        at_price(price: 35.10),
      )
    )
    cast.accept(dora, second)
    cast.approve(second)
    wait(72h)
    cast.anna.client.send(Server.reports.report_voided_day(first, 0, cast.split((3, 1))))
    cast.anna.client.send(
      Server.planning.report_back(cast.seen(second), Split(cast.anna.id, 2, dora.id, 3))
    )
    cast.forester.send(Server.people.set_disabled(dora.id, true))
    kill()
    start([])
    expect cast.supply() == (1, 1)

    office = cast.forester.open_tab("/book")
    office.type("First day", "2027-03-01")
    office.type("Last day", "2027-03-03")
    expect totals(office) == [
      "9", "€305.50", "anna", "5 Ster · €167.70", "beni", "1 Ster · €32.50", "dora",
      "3 Ster · €105.30",
    ]
    expect rows(office) == [
      "Mar 1, 2027 | Buchenhang | 3 | €32.50 | €97.50",
      "Mar 3, 2027 | Buchenhang | 2 | €35.10 | €70.20",
      "Mar 1, 2027 | Buchenhang | 1 | €32.50 | €32.50",
      "Mar 3, 2027 | Buchenhang | 3 | €35.10 | €105.30",
    ]
    office.type("Last day", "2027-03-02")
    expect totals(office)[..2] == ["4", "€130.00"]
    office.type("Last day", "2027-03-31")
    office.type("First day", "2027-03-02")
    expect totals(office)[..2] == ["5", "€175.50"]
    office.type("Last day", "2027-03-01")
    expect office.is_visible("The last day is before the first.")

    own = cast.beni.client.open_tab("/book")
    expect totals(own) == ["1", "€32.50", "beni", "1 Ster · €32.50"] and rows(own).size == 1
    expect not cast.beni.client.post_call(Server.book.between(none, none)).contains(cast.anna.id)
    expect cilli.client.open_tab("/book").is_visible("No wood has been reported for these days.")
    expect anonymous().send(Server.book.between(none, none)) fails e and e.kind is :signed_out
  })
}

test "lines of 0 Ster are left out, and only a report's latest figures count" with test_tabs {
  play(() => {
    cast = Cast()
    id = work(cast, 1, (0, 0))
    office = cast.forester.open_tab("/book")
    expect totals(office) == ["0", "€0.00"]
    cast.correct(id, (999, 2))
    office.reload()
    expect totals(office)[..2] == ["1,001", "€32,532.50"]
    cast.correct(id, (0, 3))
    office.reload()
    expect totals(office) == ["3", "€97.50", "beni", "3 Ster · €97.50"]
  })
}

test "residents come by name, two with one name stay apart, and lines come by day" {
  play(() => {
    cast = Cast()
    (cilli, dora) = (cast.add("cilli", [:trailer], []), cast.add("dora", [:chainsaw], [:chainsaw]))
    late = cast.approved(3)
    _ = work(Cast { ..cast, anna: copy cilli, beni: copy dora }, 1, (1, 2))
    wait(24h)
    _ = work(cast, 2, (1, 0))
    wait(24h)
    cast.forester.send(Server.planning.report_back(cast.seen(late), cast.split((1, 1))))
    for (id, was, name) in [
      (cast.anna.id, "anna", "Zenzi"),
      (cilli.id, "cilli", "Ägidius"),
      (dora.id, "dora", "beni"),
    ] {
      _ = cast.forester.send(Server.people.rename(id, Edit.of(was, name)))
    }

    accounts = cast.forester.send(Server.book.between(none, none)).accounts
    expect accounts.map(it => "{it.name} {it.total.steres}")
      == ["Ägidius 1", "beni 2", "beni 1", "Zenzi 2"]
    expect accounts[3].lines.map(it => it.day) == [march(2), march(3)]
  })
}
