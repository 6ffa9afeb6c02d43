// The search boxes of Training, Outings and People.
import test_tabs { BrowserTab, css }
import text_search
import unicode
import server/scenarios
import ./fixtures/cast { Cast }
import ./main { play }
import ./people
import ./planning
import ./training

with scenarios, test_tabs

// Anna and Beni are approved for March 6, and Cilli and Dora for March 13. Dora has first aid too.
fn with_two_outings() -> Cast {
  cast = Cast()
  others = cast.second_pair()
  others.beni.get_verified(cast.forester, :first_aid)
  _ = (cast.approved(6), others.approved(13))
  cast
}

fn search(office: BrowserTab, typed: Str) { office.type(css("input[type=search]"), typed) }

test "a table finds what its rows say" {
  (address, typed, cells, found): (Text, Text, Text, List<Text>) = each(
    ("/training", "Chainsaw training", "td strong", ["beni", "dora"]),
    ("/training", "training first aid", "td strong", ["dora"]),
    ("/outings", "anna and beni", "td:nth-child(2)", ["Sat, Mar 6, 2027"]),
    ("/outings", "Sat, Mar 6", "td:nth-child(2)", ["Sat, Mar 6, 2027"]),
    ("/outings", "2027-03-06", "td:nth-child(2)", ["Sat, Mar 6, 2027"]),
    ("/people", "Trailer", "td strong", ["anna", "cilli"]),
    ("/people", "Chainsaw training", "td strong", ["beni", "dora"]),
    ("/people", "Winch", "td strong", []),
  )
  play(() => {
    office = with_two_outings().forester.open_tab("{address}")
    search(office, typed)
    expect office.texts(css(cells)) == found
  })
}

// Has a row with each thing that a cell can say.
fn with_every_kind_of_row() -> Cast {
  cast = with_two_outings()
  emil = cast.add_newcomer("emil")
  emil.client.send(Server.training.submit(:winch, "Forstschule Goldberg"))
  cast.anna.client.send(Server.training.submit(:first_aid, "My uncle"))
  cast.forester.send(Server.training.refuse(cast.anna.certificate(:first_aid), "Unreadable"))
  cast.forester.send(Server.people.invite("Jörg Maria Weiß", "joerg@example.com", :forester))
  cast.forester.send(Server.people.invite("Josef Hu\u{200b}ber", "sepp@example.com", :resident))
  cast.forester.send(Server.people.set_disabled(emil.id, true))
  _ = (cast.proposed(1), cast.agreed(23))
  cast.forester.send(Server.planning.call_off(cast.seen(cast.agreed(31)), "Too late"))
  cast
}

// The words that each row shows, apart from those on its buttons.
fn words_by_row(office: BrowserTab) -> List<List<Text>> {
  buttons = office.texts(css("tbody button"))
  office.texts(css("tbody tr:has(td + td)")).map(row => {
    row.replace("\u{200b}", "").words().list().filter(it => not buttons.has(it)).map(it => Text(it))
  })
}

test "a row is found by all of its words, in any case and order, and by no word that it lacks" {
  set_time_limit(3m)
  link = each("Training", "Outings", "People")
  play(() => {
    office = with_every_kind_of_row().forester.open_tab("/")
    office.click(css("header nav a", text: link))
    rows = words_by_row(office)
    expect rows.size >= 5
    for row in rows {
      search(office, unicode.upper(row.reversed().join(" ")))
      expect words_by_row(office).has(row)
    }

    // Those that don't show the word are left out.
    for word in Set.of(rows.flat_map(row => copy row)) {
      search(office, word)
      expect words_by_row(office) == rows.filter(row => text_search.contains(row.join(" "), word))
    }
  })
}

test "a search keeps to a table's order and filter" {
  play(() => {
    office = with_every_kind_of_row().forester.open_tab("/outings")
    search(office, "anna and beni")
    days = css("td:nth-child(2)")
    expect office.texts(days)
      == ["Wed, Mar 31, 2027", "Tue, Mar 23, 2027", "Sat, Mar 6, 2027", "Mon, Mar 1, 2027"]
    office.click(css("th button", text: "Status"))
    expect office.texts(css("td .badge"))
      == ["Proposed", "Awaiting approval", "Approved", "Not approved"]
    office.click("Filter by Status")
    office.click(css("label", showing: "Awaiting approval"))
    expect office.texts(days) == ["Tue, Mar 23, 2027"]
  })
}
