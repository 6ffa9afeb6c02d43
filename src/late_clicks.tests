// A click on Verify, Admit, Accept or Approve that comes just after someone else's change.
import calls { Seen }
import test_tabs { BrowserTab }
import server/scenarios { wait }
import ./account { joined }
import ./admission { Applicant }
import ./fixtures { Cast, at_price, offer }
import ./main { play }
import ./people { id_of, invited }
import ./planning
import ./training

with scenarios, test_tabs

fn is_told(tab: BrowserTab) -> Bool { tab.screen().contains("The screen has just changed") }

fn verified(cast: Cast) -> List<Text> {
  cast.forester.send(Server.training.to_review())
    .filter(it => it.standing is :verified)
    .map(it => copy it.name)
    .sorted()
}

fn waiting(cast: Cast) -> List<Text> {
  cast.forester.send(Server.admission.waiting()).map(it => copy it.applicant.name)
}

fn admit(forester: scenarios.TestClient, name: Str) {
  forester.send(Server.admission.admit(Seen.of(Applicant { id: id_of(forester, name), name })))
}

test "a certificate that has just taken the top row isn't verified, and nor is the one it moved" {
  play(() => {
    cast = Cast()
    cast.add("zenzi", [], []).client.send(Server.training.submit(:chainsaw, "Kelheim, 2025"))
    office = cast.forester.open_tab("/training")
    wait(2s)
    cast.anna.client.send(Server.training.submit(:chainsaw, "none yet"))
    wait(200ms)
    office.click("Verify anna's chainsaw training")
    expect verified(cast) == ["beni"] and is_told(office)
    wait(2s)
    office.click("Verify zenzi's chainsaw training")
    expect verified(cast) == ["beni", "zenzi"] and not is_told(office)
  })
}

test "someone who has just moved up the waiting list isn't admitted" {
  play(() => {
    (cast, (deputy, _)) = (Cast(), invited("deputy", :forester))
    _ = (joined("emil"), joined("franz"))
    office = cast.forester.open_tab("/")
    wait(2s)
    admit(deputy, "emil")
    wait(200ms)
    office.click("Admit franz@example.com")
    expect waiting(cast) == ["franz"] and is_told(office)
    wait(2s)
    office.click("Admit franz@example.com")
    expect waiting(cast).is_empty()
  })
}

test "Accept and Approve decide nothing just after they appear" {
  play(() => {
    cast = Cast()
    id = cast.proposed(13)
    anna = cast.anna.client.open_tab("/outings/{id}")
    office = cast.forester.open_tab("/outings/{id}")
    wait(2s)
    cast.beni.client.send(
      Server.planning.suggest(cast.seen(id), offer(20, shares: (7, 0)), at_price())
    )
    wait(200ms)
    anna.click("Accept")
    expect cast.stage(id) is :proposed and is_told(anna)
    wait(2s)
    anna.click("Accept")
    expect cast.stage(id) is :agreed

    wait(200ms)
    office.click("Approve")
    expect cast.stage(id) is :agreed and is_told(office)
    wait(2s)
    office.click("Approve")
    expect cast.stage(id) is :approved
  })
}
