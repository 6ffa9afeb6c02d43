// The search boxes of Training, Outings and People.
import test_tabs { BrowserTab, css }
import server/scenarios
import ./fixtures { Cast }
import ./main { play }

with scenarios, test_tabs

// Anna and Beni are approved for March 6, and Cilli and Dora for March 13.
fn two_pairs() -> Cast {
  cast = Cast()
  others = Cast {
    ..cast,
    anna: cast.add("cilli", [:trailer], []),
    beni: cast.add("dora", [:chainsaw], [:chainsaw, :first_aid]),
  }

  _ = (cast.approved(6), others.approved(13))
  cast
}

fn search(office: BrowserTab, typed: Str) { office.type(css("input[type=search]"), typed) }

test "a table finds what its rows say" {
  (address, typed, cells, found): (Text, Text, Text, List<Text>) = each(
    ("/training", "Chainsaw training", "td strong", ["beni", "dora"]),
    ("/training", "training first aid", "td strong", ["dora"]),
    ("/outings", "anna and beni", "td:nth-child(2)", ["Sat, Mar 6, 2027"]),
    ("/outings", "Sat, Mar 6", "td:nth-child(2)", ["Sat, Mar 6, 2027"]),
    ("/outings", "2027-03-06", "td:nth-child(2)", ["Sat, Mar 6, 2027"]),
    ("/people", "Trailer", "td strong", ["anna", "cilli"]),
    ("/people", "Chainsaw training", "td strong", ["beni", "dora"]),
    ("/people", "Winch", "td strong", []),
  )
  play(() => {
    office = two_pairs().forester.open_tab("{address}")
    search(office, typed)
    expect office.texts(css(cells)) == found
  })
}
