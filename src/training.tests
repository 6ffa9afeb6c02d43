import server/scenarios { wait }
import ./account { joined, signed_in }
import ./main { play }
import ./people { invited }

with scenarios

test "a resident can't verify training, whether it's theirs or a neighbor's" {
  play(() => {
    (anna, beni) = (joined("anna"), joined("beni"))
    anna.send(Server.training.submit(:chainsaw, "Module A, 2024"))
    seen = Seen.of(anna.send(Server.training.list())[0])
    for caller in [copy anna, copy beni] {
      expect caller.send(Server.training.verify(seen)) fails e
        and e.message == "Only the forester can check training."
      expect caller.send(Server.training.refuse(seen, "No")) fails e and e.kind is :forbidden
    }

    expect anna.send(Server.training.list())[0].standing is :waiting
    expect beni.send(Server.training.list()).is_empty()
  })
}

test "a resident who is made a forester can't verify their own training" {
  play(() => {
    (anna, anna_id) = invited("anna")
    anna.send(Server.training.submit(:chainsaw, "Module A, 2024"))
    signed_in("forester").send(Server.people.set_role(anna_id, :forester))
    promoted = signed_in("anna")
    seen = Seen.of(promoted.send(Server.training.list())[0])
    expect promoted.send(Server.training.verify(seen)) fails e
      and e.message == "Another forester has to check your own training."
  })
}

test "a certificate can't be swapped before it's verified, or changed afterward" {
  play(() => {
    (anna, forester) = (joined("anna"), signed_in("forester"))
    anna.send(Server.training.submit(:chainsaw, "Module A, 2024"))
    earlier = Seen.of(forester.send(Server.training.list())[0])
    anna.send(Server.training.submit(:chainsaw, "A video"))
    expect forester.send(Server.training.verify(earlier)) fails e and e.code == "changed_elsewhere"

    forester.send(Server.training.verify(Seen.of(forester.send(Server.training.list())[0])))
    expect anna.send(Server.training.submit(:chainsaw, "Other")) fails e
      and e.message.contains("has been verified")
    expect anna.send(Server.training.withdraw(:chainsaw)) fails e
      and e.message.contains("has been verified")
  })
}
