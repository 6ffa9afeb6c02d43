// A click on Verify, Admit, Accept or Approve that comes just after someone else's change.
import calls { Edit, Seen }
import test_tabs { BoundingBox, BrowserTab }
import server/scenarios { wait }
import ./account { joined }
import ./admission { Applicant }
import ./contact
import ./fixtures { Cast, Neighbor, at_price, offer }
import ./main { play }
import ./outings
import ./people { id_of, invited }
import ./planning
import ./training

with scenarios, test_tabs

fn is_told(tab: BrowserTab) -> Bool { tab.screen().contains("The screen has just changed") }

fn verified(cast: Cast) -> List<Text> {
  cast.forester.send(Server.training.to_review())
    .filter(it => it.standing is :verified)
    .map(it => copy it.name)
    .sorted()
}

fn waiting(cast: Cast) -> List<Text> {
  cast.forester.send(Server.admission.waiting()).map(it => copy it.applicant.name)
}

fn admit(forester: scenarios.TestClient, name: Str) {
  forester.send(Server.admission.admit(Seen.of(Applicant { id: id_of(forester, name), name })))
}

test "a certificate that has just taken the top row isn't verified, and nor is the one it moved" {
  play(() => {
    cast = Cast()
    cast.add("zenzi", [], []).client.send(Server.training.submit(:chainsaw, "Kelheim, 2025"))
    office = cast.forester.open_tab("/training")
    wait(2s)
    cast.anna.client.send(Server.training.submit(:chainsaw, "none yet"))
    wait(200ms)
    office.click("Verify anna's chainsaw training")
    expect verified(cast) == ["beni"] and is_told(office)
    wait(2s)
    office.click("Verify zenzi's chainsaw training")
    expect verified(cast) == ["beni", "zenzi"] and not is_told(office)
  })
}

test "someone who has just moved up the waiting list isn't admitted" {
  play(() => {
    (cast, (deputy, _)) = (Cast(), invited("deputy", :forester))
    _ = (joined("emil"), joined("franz"))
    office = cast.forester.open_tab("/")
    wait(2s)
    admit(deputy, "emil")
    wait(200ms)
    office.click("Admit franz@example.com")
    expect waiting(cast) == ["franz"] and is_told(office)
    wait(2s)
    office.click("Admit franz@example.com")
    expect waiting(cast).is_empty()
  })
}

test "Accept and Approve decide nothing just after they appear" {
  play(() => {
    cast = Cast()
    id = cast.proposed(13)
    anna = cast.anna.client.open_tab("/outings/{id}")
    office = cast.forester.open_tab("/outings/{id}")
    wait(2s)
    cast.beni.client.send(
      Server.planning.suggest(cast.seen(id), offer(20, shares: (7, 0)), at_price())
    )
    wait(200ms)
    anna.click("Accept")
    expect cast.stage(id) is :proposed and is_told(anna)
    wait(2s)
    anna.click("Accept")
    expect cast.stage(id) is :agreed

    wait(200ms)
    office.click("Approve")
    expect cast.stage(id) is :agreed and is_told(office)
    wait(2s)
    office.click("Approve")
    expect cast.stage(id) is :approved
  })
}

// ## Every screen that has such a button

// Emil and Franz are waiting, and Beni and Zenzi have a certificate to be checked. Anna and Beni
// have agreed on one outing, and she has proposed another.
data Town { cast: Cast, deputy: Cast, zenzi: Neighbor, agreed: Text, proposed: Text }

fn Town.new() -> Town {
  cast = Cast()
  (deputy, zenzi) = (invited("deputy", :forester).0, cast.add("zenzi", [], []))
  _ = (joined("emil"), joined("franz"))
  cast.beni.client.send(Server.training.submit(:winch, "Kelheim, 2025"))
  zenzi.client.send(Server.training.submit(:chainsaw, "Kelheim, 2025"))
  Town {
    cast,
    deputy: Cast { ..cast, forester: deputy },
    zenzi,
    agreed: cast.agreed(6),
    proposed: cast.proposed(13),
  }
}

type Screen = desk | training | to_accept | to_approve

fn Town.open(self, screen: Screen) -> BrowserTab {
  match screen {
    :desk => @cast.forester.open_tab("/")
    :training => @cast.forester.open_tab("/training")
    :to_accept => @cast.beni.client.open_tab("/outings/{@proposed}")
    :to_approve => @cast.forester.open_tab("/outings/{@agreed}")
  }
}

type Change =
  | first_certificate
  | last_certificate
  | longer_certificate
  | verification
  | joiner
  | admission
  | longer_name
  | shortage
  | proposal
  | agreement
  | message

fn Town.make(self, change: Change) {
  (cast, deputy, long) = (@cast, @deputy.forester, "Maximiliane ".repeat(8))
  match change {
    :first_certificate => cast.anna.client.send(Server.training.submit(:winch, "none yet"))
    :last_certificate => @zenzi.client.send(Server.training.submit(:winch, "none yet"))
    :longer_certificate => cast.beni.client.send(Server.training.submit(:winch, long))
    :verification => deputy.send(Server.training.verify(cast.beni.certificate(:winch)))
    :joiner => _ = joined("gabi")
    :admission => admit(deputy, "emil")
    :longer_name => _ = deputy.send(Server.people.rename(cast.anna.id, Edit.of("anna", long)))
    :shortage => @deputy.edit_plot(steres: 0)
    :proposal => _ = cast.proposed(20)
    :agreement => _ = cast.agreed(20)
    :message => for id in [copy @agreed, copy @proposed] {
      cast.anna.client.send(Server.contact.write(id, "Well?"))
    }
  }
}

// All that one of those buttons could decide.
fn Town.decisions(self) -> (List<Text>, List<Text>, List<Text>) {
  (verified(@cast), waiting(@cast), [@cast.stage(@agreed).name, @cast.stage(@proposed).name])
}

const labels: List<Text> = [
  "Accept", "Approve", "Admit emil@example.com", "Admit franz@example.com",
  "Admit gabi@example.com", "Verify anna's winch training", "Verify beni's winch training",
  "Verify zenzi's chainsaw training", "Verify zenzi's winch training",
]

fn places(tab: BrowserTab) -> Map<Text, BoundingBox> {
  Map.of(labels.filter(it => tab.is_visible(it)), it => (copy it, tab.bounding_box(it)))
}

test "on any screen, a click is stopped just if someone else's change brought or moved its button" {
  set_time_limit(5m)
  (screen, width, change) = (each(Screen.all), each(1280, 390), each(Change.all))
  play(() => {
    town = Town()
    tab = town.open(screen)
    tab.resize(width, 2400)
    wait(2s)
    before = places(tab)
    town.make(change)
    wait(700ms)
    (after, decisions) = (places(tab), town.decisions())
    for label, place in after {
      if before.get(label) == place { continue }
      tab.click(label)
      expect town.decisions() == decisions and is_told(tab)
    }

    if after.keys().last_where(it => before.get(it) == after.get(it)) is some(unmoved) {
      tab.click(unmoved)
      expect not is_told(tab)
    }
  })
}
