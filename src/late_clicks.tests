// A click on Verify, Admit, Accept or Approve that comes just after someone else's change.
import calls { Edit, Seen }
import test_tabs { BoundingBox, BrowserTab, css }
import server/scenarios { wait }
import ./admission { Applicant }
import ./contact
import ./fixtures/accounts { admit, invited, joined }
import ./fixtures/cast { Cast, Neighbor, at_price, offer }
import ./main { play }
import ./people
import ./planning
import ./training

with scenarios, test_tabs

fn is_told(tab: BrowserTab) -> Bool { tab.screen().contains("The screen has just changed") }

// Takes someone else's step, and waits until 0.2 seconds after the tab has drawn it, if it does.
fn just_after(tab: BrowserTab, step: fn()) {
  wait(2s)
  shown = tab.screen()
  step()
  for _ in 0..50 {
    if tab.screen() != shown { break }
    wait(50ms)
  }

  wait(200ms)
}

fn verified(cast: Cast) -> List<Text> {
  cast.forester.send(Server.training.to_review())
    .filter(it => it.standing is :verified)
    .map(it => copy it.name)
    .sorted()
}

fn waiting(cast: Cast) -> List<Text> {
  cast.forester.send(Server.admission.waiting()).map(it => copy it.applicant.name)
}

test "a certificate that has just taken the top row isn't verified, and nor is the one it moved" {
  play(() => {
    cast = Cast()
    cast.add("zenzi", [], []).client.send(Server.training.submit(:chainsaw, "Kelheim, 2025"))
    office = cast.forester.open_tab("/training")
    just_after(office, () => cast.anna.client.send(Server.training.submit(:chainsaw, "none yet")))
    office.click("Verify anna's chainsaw training")
    expect verified(cast) == ["beni"] and is_told(office)
    wait(2s)
    office.click("Verify zenzi's chainsaw training")
    expect verified(cast) == ["beni", "zenzi"] and not is_told(office)
  })
}

test "someone who has just moved up the waiting list isn't admitted" {
  play(() => {
    (cast, (deputy, _)) = (Cast(), invited("deputy", :forester))
    _ = (joined("emil"), joined("franz"))
    office = cast.forester.open_tab("/")
    just_after(office, () => admit(deputy, "emil"))
    office.click("Admit franz@example.com")
    expect waiting(cast) == ["franz"] and is_told(office)
    wait(2s)
    office.click("Admit franz@example.com")
    expect waiting(cast).is_empty()
  })
}

test "Accept and Approve decide nothing just after they appear" {
  play(() => {
    cast = Cast()
    id = cast.proposed(13)
    anna = cast.anna.client.open_tab("/outings/{id}")
    office = cast.forester.open_tab("/outings/{id}")
    suggestion = Server.planning.suggest(cast.seen(id), offer(20, shares: (7, 0)), at_price())
    just_after(anna, () => cast.beni.client.send(suggestion))
    anna.click("Accept")
    expect cast.stage(id) is :proposed and is_told(anna)
    just_after(office, () => anna.click("Accept"))
    expect cast.stage(id) is :agreed

    office.click("Approve")
    expect cast.stage(id) is :agreed and is_told(office)
    wait(2s)
    office.click("Approve")
    expect cast.stage(id) is :approved
  })
}

// ## Every screen that has such a button

// Emil and Franz are waiting, and Beni and Zenzi have a certificate to be checked. Anna and Beni
// have agreed on one outing, and she has proposed another.
data Town { cast: Cast, deputy: Cast, zenzi: Neighbor, agreed: Text, proposed: Text }

fn Town.new() -> Town {
  cast = Cast()
  (deputy, zenzi) = (cast.second_forester(), cast.add("zenzi", [], []))
  _ = (joined("emil"), joined("franz"))
  cast.beni.client.send(Server.training.submit(:winch, "Kelheim, 2025"))
  zenzi.client.send(Server.training.submit(:chainsaw, "Kelheim, 2025"))
  Town { cast, deputy, zenzi, agreed: cast.agreed(6), proposed: cast.proposed(13) }
}

type Screen = desk | training | to_accept | to_approve

fn Town.open(self, screen: Screen) -> BrowserTab {
  match screen {
    :desk => @cast.forester.open_tab("/")
    :training => @cast.forester.open_tab("/training")
    :to_accept => @cast.beni.client.open_tab("/outings/{@proposed}")
    :to_approve => @cast.forester.open_tab("/outings/{@agreed}")
  }
}

type Change =
  | first_certificate
  | last_certificate
  | longer_certificate
  | verification
  | joiner
  | admission
  | longer_name
  | longer_plot_name
  | shortage
  | proposal
  | agreement
  | message

fn Town.make(self, change: Change) {
  (cast, deputy, long) = (@cast, @deputy.forester, "Maximiliane ".repeat(8))
  match change {
    :first_certificate => cast.anna.client.send(Server.training.submit(:winch, "none yet"))
    :last_certificate => @zenzi.client.send(Server.training.submit(:winch, "none yet"))
    :longer_certificate => cast.beni.client.send(Server.training.submit(:winch, long))
    :verification => deputy.send(Server.training.verify(cast.beni.certificate(:winch)))
    :joiner => _ = joined("gabi")
    :admission => admit(deputy, "emil")
    :longer_name => _ = deputy.send(Server.people.rename(cast.anna.id, Edit.of("anna", long)))
    :longer_plot_name => @deputy.edit_plot(name: "Am Buchenhang ".repeat(4))
    :shortage => @deputy.edit_plot(steres: 0)
    :proposal => _ = cast.proposed(20)
    :agreement => _ = cast.agreed(20)
    :message => for id in [copy @agreed, copy @proposed] {
      cast.anna.client.send(Server.contact.write(id, "Well?"))
    }
  }
}

// All that one of those buttons could decide.
fn Town.decisions(self) -> (List<Text>, List<Text>, List<Text>) {
  (verified(@cast), waiting(@cast), [@cast.stage(@agreed).name, @cast.stage(@proposed).name])
}

const labels: List<Text> = [
  "Accept", "Approve", "Admit emil@example.com", "Admit franz@example.com",
  "Admit gabi@example.com", "Verify anna's winch training", "Verify beni's winch training",
  "Verify zenzi's chainsaw training", "Verify zenzi's winch training",
]

fn places(tab: BrowserTab) -> Map<Text, BoundingBox> {
  Map.of(labels.filter(it => tab.is_visible(it)), it => (copy it, tab.bounding_box(it)))
}

test "on any screen, a click is stopped just if someone else's change brought or moved its button" {
  set_time_limit(5m)
  (screen, width, change) = (each(Screen.all), each(1280, 390), each(Change.all))
  play(() => {
    town = Town()
    tab = town.open(screen)
    tab.resize(width, 2400)
    before = places(tab)
    just_after(tab, () => town.make(change))
    (after, decisions) = (places(tab), town.decisions())
    for label, place in after {
      if before.get(label) == place { continue }
      tab.click(label)
      expect town.decisions() == decisions and is_told(tab)
    }

    if after.keys().last_where(it => before.get(it) == after.get(it)) is some(unmoved) {
      tab.click(unmoved)
      expect not is_told(tab)
    }
  })
}

test "a click is stopped for one second, wherever the pointer was" {
  (later, is_aimed) = (each(0ms, 700ms, 850ms), each(false, true))
  play(() => {
    town = Town()
    office = town.open(:training)
    if is_aimed { office.hover("Verify beni's winch training") }
    just_after(office, () => town.make(:first_certificate))
    wait(later)
    office.click("Verify anna's winch training")
    expect (verified(town.cast).has("anna"), is_told(office)) == (later > 800ms, later < 800ms)
  })
}

test "what a forester does themselves stops none of their clicks" {
  play(() => {
    town = Town()
    _ = joined("gabi")
    office = town.open(:desk)
    office.click("Disable emil@example.com")
    office.click("Yes")
    office.click("Admit gabi@example.com")
    office.click("Refuse beni's winch training")
    office.type("Reason", "Unreadable")
    office.click("Refuse it")
    office.click("Verify zenzi's chainsaw training")
    office.click("Admit franz@example.com")
    expect waiting(town.cast).is_empty() and verified(town.cast) == ["beni", "zenzi"]

    office.click("Training")
    office.type(css("input[type=search]"), "winch")
    office.click("Verify beni's winch training")
    expect verified(town.cast) == ["beni", "beni", "zenzi"]
  })
}

test "reporting a day that was moved doesn't stop one's own Accept" {
  play(() => {
    cast = Cast()
    id = cast.approved(1)
    cast.suggest(cast.anna, id, 3)
    tab = cast.beni.client.open_tab("/outings/{id}")
    for name in ["anna", "beni"] { tab.type("Ster taken by {name} on Mon, Mar 1", "0") }
    tab.click("Both are back from Mon, Mar 1")
    tab.click("Accept")
    expect cast.stage(id) is :agreed
  })
}

test "someone else's change still counts if it comes with the answer to one's own" {
  play(() => {
    town = Town()
    office = town.open(:training)
    office.set_network(:late_reply(1s))
    office.click("Verify beni's winch training")
    town.make(:first_certificate)
    expect scenarios.becomes_true(5s, () => office.is_visible("none yet"))
    office.click("Verify anna's winch training")
    expect verified(town.cast) == ["beni", "beni"] and is_told(office)
  })
}

test "on a return to a screen as it was left, a click is stopped just if that then changes" {
  (way, is_changed) = (each("Back", "another tab"), each(true, false))
  play(() => {
    town = Town()
    office = town.open(:training)
    if way == "Back" { office.click("People") } else { office.hide() }
    if is_changed { town.make(:first_certificate) }
    wait(5s)
    if way == "Back" { office.back() } else { office.show() }
    office.click("Verify zenzi's chainsaw training")
    expect verified(town.cast).has("zenzi") != is_changed and is_told(office) == is_changed
  })
}

test "a later click is still stopped once if its own certificate has changed" {
  play(() => {
    town = Town()
    office = town.open(:training)
    just_after(office, () => town.make(:longer_certificate))
    wait(2s)
    office.click("Verify beni's winch training")
    expect verified(town.cast) == ["beni"] and not is_told(office)
    wait(1s)
    office.double_click("Verify beni's winch training")
    expect verified(town.cast) == ["beni", "beni"]
  })
}
