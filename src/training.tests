import test_tabs { css }
import server/scenarios
import ./fixtures/accounts { admitted, invited, joined, signed_in }
import ./fixtures/cast { Cast }
import ./main { play }
import ./people

with scenarios

test "a resident can't verify training, whether it's theirs or a neighbor's" {
  play(() => {
    (anna, beni) = (joined("anna"), joined("beni"))
    anna.send(Server.training.submit(:chainsaw, "Module A, 2024"))
    seen = Seen.of(anna.send(Server.training.mine())[0])
    for caller in [copy anna, copy beni] {
      expect caller.send(Server.training.verify(seen)) fails e
        and e.message == "Only the forester can check training."
      expect caller.send(Server.training.refuse(seen, "No")) fails e and e.kind is :forbidden
    }

    expect anna.send(Server.training.mine())[0].standing is :waiting
    expect beni.send(Server.training.mine()).is_empty()
  })
}

test "a resident who is made a forester can't verify their own training" {
  play(() => {
    (anna, anna_id) = invited("anna")
    anna.send(Server.training.submit(:chainsaw, "Module A, 2024"))
    signed_in("forester").send(Server.people.set_role(anna_id, :forester))
    promoted = signed_in("anna")
    seen = Seen.of(promoted.send(Server.training.to_review())[0])
    expect promoted.send(Server.training.verify(seen)) fails e
      and e.message == "Another forester has to check your own training."
  })
}

test "a certificate can't be swapped before it's verified, or changed afterward" {
  play(() => {
    forester = signed_in("forester")
    anna = admitted(forester, "anna")
    anna.send(Server.training.submit(:chainsaw, "Module A, 2024"))
    earlier = Seen.of(forester.send(Server.training.to_review())[0])
    anna.send(Server.training.submit(:chainsaw, "A video"))
    expect forester.send(Server.training.verify(earlier)) fails e and e.code == "changed_elsewhere"

    forester.send(Server.training.verify(Seen.of(forester.send(Server.training.to_review())[0])))
    expect anna.send(Server.training.submit(:chainsaw, "Other")) fails e
      and e.message.contains("has been verified")
    expect anna.send(Server.training.withdraw(:chainsaw)) fails e
      and e.message.contains("has been verified")
  })
}

test "a certificate is refused, corrected, verified and revoked, and its owner sees each step"
    with test_tabs {
  play(() => {
    forester = signed_in("forester")
    (anna, office) = (admitted(forester, "anna").open_tab("/kit"), forester.open_tab("/training"))
    anna.click("Add Winch training")
    anna.type("Who issued it, and when?", "My uncle")
    anna.click("Send to the forester")
    expect anna.texts(css(".courses .badge")) == ["To be checked"]

    office.reload()
    office.click("Refuse anna's winch training")
    office.type("Reason", "That isn't a school.")
    office.click("Refuse it")
    expect scenarios.becomes_true(
      15s,
      () => anna.is_visible("The forester says: That isn't a school."),
    )
    anna.click("Change Winch training")
    anna.type("Who issued it, and when?", "Kelheim, 2025")
    anna.click("Send to the forester")

    office.reload()
    expect office.is_visible("Kelheim, 2025")
    office.click("Verify anna's winch training")
    expect scenarios.becomes_true(15s, () => anna.texts(css(".courses .badge")) == ["Verified"])
    expect not anna.is_visible("Withdraw Winch training")

    office.click("Revoke anna's winch training")
    office.type("Reason", "A mix-up.")
    office.click("Revoke it")
    expect scenarios.becomes_true(15s, () => anna.texts(css(".courses .badge")) == ["Not accepted"])
    anna.click("Withdraw Winch training")
    expect anna.is_visible("Add Winch training")
  })
}

test "training that was taken back doesn't come back as new" with test_tabs {
  play(() => {
    cast = Cast()
    cast.forester.send(Server.training.refuse(cast.beni.certificate(:chainsaw), "Forged"))
    cast.beni.client.send(Server.training.withdraw(:chainsaw))
    cast.beni.client.send(Server.training.submit(:chainsaw, "Kelheim, 2025"))
    expect cast.beni.certificate(:chainsaw).value.standing is :waiting

    desk = invited("deputy", :forester).0.open_tab("/")
    expect desk.texts(css(".stats dd"))[3] == "1" and desk.screen().contains("Forged")
    desk.click("Verify beni's chainsaw training")
    desk.click("Training")
    expect desk.texts(css("td .badge")) == ["Verified"] and not desk.screen().contains("Forged")
  })
}

type Deed = send | withdraw | refuse | verify

test "a forester sees just the latest refusal of a certificate, until it's verified"
    with test_tabs {
  set_time_limit(2m)
  deeds = [Deed.refuse, each(Deed.all), each(Deed.all), each(Deed.all)]
  play(() => {
    cast = Cast()
    (forester, beni) = (cast.forester, cast.beni.client)
    beni.send(Server.training.submit(:winch, "Never refused"))
    var is_sent = true, is_verified = true
    var latest: Int? = none
    for number, deed in deeds {
      match deed {
        :send if not is_verified => {
          beni.send(Server.training.submit(:chainsaw, "Kelheim"))
          is_sent = true
        }
        :withdraw if not is_verified => {
          beni.send(Server.training.withdraw(:chainsaw))
          is_sent = false
        }
        :refuse if is_sent => {
          forester.send(Server.training.refuse(cast.beni.certificate(:chainsaw), "Fault {number}"))
          is_verified = false
          latest = number
        }
        :verify if is_sent => {
          forester.send(Server.training.verify(cast.beni.certificate(:chainsaw)))
          is_verified = true
          latest = none
        }
        else => {}
      }
    }

    rows = forester.open_tab("/training").texts(css("tbody tr"))
    expect rows.size == if is_sent { 2 } else { 1 }
    for number in 0..deeds.size {
      expect rows.count(row => row.contains("Fault {number}"))
        == if is_sent and latest == number { 1 } else { 0 }
    }
  })
}

test "a refused certificate that's withdrawn can't be verified, and no neighbor is shown why" {
  play(() => {
    cast = Cast()
    cast.forester.send(Server.training.refuse(cast.beni.certificate(:chainsaw), "Forged"))
    refused = cast.beni.certificate(:chainsaw)
    expect cast.anna.client.send(Server.training.mine()).is_empty()
    expect cast.anna.client.send(Server.training.to_review()) fails e and e.kind is :forbidden

    cast.beni.client.send(Server.training.withdraw(:chainsaw))
    expect cast.beni.client.send(Server.training.mine()).is_empty()
    expect cast.forester.send(Server.training.verify(refused)) fails e
      and e.message == "That certificate has been withdrawn."
  })
}
