import calls { Edit }
import tasks
import test_tabs { BrowserTab, css }
import server/scenarios { TestClient, becomes_true, checkpoint, kill, start, wait }
import ./contact
import ./fixtures/accounts { invited, signed_in }
import ./fixtures/cast { Cast, march }
import ./fixtures/inboxes { after_earlier_mail, mail_to, off }
import ./main { play }
import ./outings
import ./people
import ./planning

with scenarios

// How many pairs are out today, and how many haven't reported back.
fn counts(office: BrowserTab) -> List<Text> { office.texts(css(".stats dd"))[..2] }

test "a pair that's out today stays on the desk if the plot closes or the outing is moved"
    with test_tabs {
  is_moved = each(false, true)
  play(() => {
    cast = Cast()
    id = cast.approved(1)
    if is_moved { cast.suggest(cast.anna, id, 3) } else { cast.close() }

    expect counts(cast.forester.open_tab("/")) == ["1", "0"]
  })
}

fn move_and_approve(cast: Cast, id: Str, day: Int) {
  cast.suggest(cast.anna, id, day)
  cast.accept(cast.beni, id)
  cast.approve(id)
}

// Each card under a heading, as its day and its badges.
fn cards_under(tab: BrowserTab, title: Str) -> Text {
  tab.texts(css("[aria-label=\"{title}\"] b, [aria-label=\"{title}\"] .badge")).join(", ")
}

test "a day that ends with the plot's closing is on the desk until it's reported, once"
    with test_tabs {
  play(() => {
    cast = Cast()
    id = cast.approved(1)
    wait(2h)
    since = checkpoint()
    cast.close()
    expect cast.stage(id) is :cancelled
    expect mail_to("anna", since).size == 1 and mail_to("beni", since).size == 1
    office = cast.forester.open_tab("/")
    expect counts(office) == ["1", "0"]
    expect cards_under(office, "In the forest today") == "1, Called off, Out today"
    office.close()

    kill()
    wait(24h)
    start([])
    later = cast.forester.open_tab("/")
    expect counts(later) == ["0", "1"]
    expect cards_under(later, "Not reported back") == "1, Called off, Not reported back"
    for resident in [copy cast.anna, copy cast.beni] {
      expect cards_under(resident.client.open_tab("/"), "Tell the forester when you're back")
        == "1, Called off, Not reported back"
    }

    expect cast.add("cilli", [], []).client
        .send(Server.reports.report_voided_day(id, 0, cast.split((3, 0)))) fails e
      and e.kind is :not_found
    cast.beni.client.send(Server.reports.report_voided_day(id, 0, cast.split((3, 0))))
    later.reload()
    expect counts(later) == ["0", "0"] and cast.supply().0 == 7
    expect cast.anna.client.send(
      Server.reports.report_voided_day(id, 0, cast.split((2, 0)))
    ) fails e and e.message == "That day has already been reported."
    expect cast.supply().0 == 7 and cast.stage(id) is :cancelled
  })
}

test "a moved outing goes on separately, and each of its approved days needs its own report"
    with test_tabs {
  play(() => {
    cast = Cast()
    id = cast.approved(1)
    move_and_approve(cast, id, 3)
    wait(48h)
    office = cast.forester.open_tab("/")
    expect cards_under(office, "Not reported back") == "1, Moved, Not reported back"
    expect cards_under(office, "In the forest today") == "3, Out today"

    cast.anna.client.send(Server.reports.report_voided_day(id, 0, cast.split((2, 0))))
    office.reload()
    expect counts(office) == ["1", "0"] and cast.stage(id) is :under_way
    cast.anna.client.send(Server.planning.report_back(cast.seen(id), cast.split((4, 0))))
    expect cast.stage(id) is :done and cast.supply().0 == 4
  })
}

test "no report is needed or taken for a day that hadn't come, or wasn't approved" with test_tabs {
  is_approved = each(true, false)
  play(() => {
    cast = Cast()
    id = if is_approved { cast.approved(2) } else { cast.agreed(1) }
    cast.anna.client.send(Server.planning.call_off(cast.seen(id), "Rain"))
    for _ in 0..2 {
      office = cast.forester.open_tab("/")
      expect counts(office) == ["0", "0"]
      office.close()
      expect cast.anna.client.send(
        Server.planning.report_back(cast.seen(id), cast.split((1, 0)))
      ) fails e and e.message == "That outing is over."
      for place in [-1, 0] {
        expect cast.anna.client.send(
          Server.reports.report_voided_day(id, place, cast.split((1, 0)))
        ) fails e and e.message == "That day needs no report."
      }

      wait(24h)
    }
  })
}

test "an unreported day books nothing, and shares phone numbers until it's reported"
    with test_tabs {
  play(() => {
    cast = Cast()
    _ = cast.anna.client.send(Server.contact.set_phone(Edit.of("", "0171 111")))
    id = cast.approved(1)
    cast.forester.send(Server.people.set_disabled(cast.anna.id, true))
    expect cast.beni.client.send(Server.outings.one(id)).pair[0].phone == "0171 111"

    second = Cast { ..cast, anna: cast.add("cilli", [:trailer], []) }.approved(1)
    office = cast.forester.open_tab("/")
    expect counts(office) == ["2", "0"]
    cast.forester.send(Server.reports.report_voided_day(id, 0, cast.split((0, 0))))
    office.reload()
    expect office.texts(css(".outing .muted")) == ["Monday · cilli and beni"]
    expect cast.stage(second) is :under_way and cast.supply().0 == 10
    expect cast.beni.client.send(Server.outings.one(id)).pair[0].phone == ""
  })
}

test "a day that's approved twice needs two reports, and an old screen can't give the second"
    with test_tabs {
  play(() => {
    cast = Cast()
    id = cast.approved(1)
    first_approval = cast.seen(id)
    cast.suggest(cast.anna, id, 3)
    move_and_approve(cast, id, 1)
    expect cards_under(cast.forester.open_tab("/"), "In the forest today")
      == "1, Moved, Out today, 1, Out today"
    cast.anna.client.send(Server.reports.report_voided_day(id, 0, cast.split((3, 0))))
    expect cast.beni.client.send(
      Server.planning.report_back(first_approval, cast.split((3, 0)))
    ) fails e and e.code == "changed_elsewhere"
    expect cast.stage(id) is :under_way and cast.supply().0 == 7
  })
}

test "a report needs no room in the history, or in the day's messages" {
  play(() => {
    cast = Cast()
    (id, other) = (cast.approved(1), cast.proposed(9))
    for i in 0..300 {
      cast.anna.client.send(Server.contact.write(if i < 297 { id } else { other }, "Well?"))
    }

    cast.anna.client.send(Server.planning.call_off(cast.seen(id), "Rain"))
    cast.anna.client.send(Server.reports.report_voided_day(id, 0, cast.split((2, 0))))
    expect cast.anna.client.send(Server.outings.one(id)).history.size == 302
  })
}

test "of three reports for one day at once, one takes its wood off the plot" {
  play(() => {
    cast = Cast()
    id = cast.approved(1)
    cast.suggest(cast.anna, id, 3)
    racing = [cast.anna.client, cast.beni.client, cast.forester].map(
      client => client.new_call(Server.reports.report_voided_day(id, 0, cast.split((3, 0))))
    )
    simulate(only: [], () => {
      replies = tasks.map_index(3, i => racing[i].send())
      expect replies.count(reply => reply.status() == 200) == 1 and cast.supply().0 == 7
    })
  })
}

test "each day is reported by its own form, once, even if the reply is lost" with test_tabs {
  play(() => {
    cast = Cast()
    id = cast.approved(1)
    wait(24h)
    move_and_approve(cast, id, 2)
    move_and_approve(cast, id, 3)
    wait(24h)
    tab = cast.beni.client.open_tab("/outings/{id}")
    expect tab.texts(css(".situation"))[..2] == [
      "Mon, Mar 1 was moved, and nobody has reported that both are back.",
      "Tue, Mar 2 was moved, and nobody has reported that both are back.",
    ]
    tab.type("Ster taken by anna on Tue, Mar 2", "1")
    tab.type("Ster taken by beni on Tue, Mar 2", "2")
    tab.set_network(each(:ok, :lost_reply(1)))
    tab.click("Both are back from Tue, Mar 2")
    wait(45s)
    expect tab.texts(css(".report button")) == ["Both are back from Mon, Mar 1", "Both are back"]
    expect tab.texts(css(".history p"))[9..]
      == ["beni reported both back from Tue, Mar 2, with 1 Ster for anna and 2 Ster for beni."]
    expect cast.supply().0 == 7
  })
}

test "after a reload, what was typed for each day is back in that day's form" with test_tabs {
  play(() => {
    cast = Cast()
    id = cast.approved(1)
    wait(24h)
    move_and_approve(cast, id, 2)
    tab = cast.beni.client.open_tab("/outings/{id}")
    fields = ["Ster taken by anna on Mon, Mar 1", "Ster taken by anna", "Ster taken by beni"]
    for steres, field in fields { tab.type(field, "{steres}") }
    tab.reload()
    expect fields.map(field => tab.value(field)) == ["0", "1", "2"]
  })
}

// ## What each took

// Has Anna and Beni's approved March 1 wait for its report, as a voided day or as its outing's own.
fn due_outing(cast: Cast, is_voided: Bool) -> Text {
  id = cast.approved(1, shares: (4, 2))
  if is_voided { cast.suggest(cast.anna, id, 3) }
  id
}

fn report(cast: Cast, client: TestClient, id: Str, taken: Split) {
  client.send(
    if cast.stage(id) is :under_way {
      Server.planning.report_back(cast.seen(id), taken)
    } else {
      Server.reports.report_voided_day(id, 0, taken)
    }
  )
}

test "a report has a figure for each of the two, whatever their shares, and for nobody else" {
  is_voided = each(false, true)
  play(() => {
    cast = Cast()
    (id, cilli) = (due_outing(cast, is_voided), cast.add("cilli", [], []))
    for other_id in [copy cilli.id, copy cast.anna.id] {
      expect report(cast, cast.anna.client, id, Split(cast.anna.id, 0, other_id, 9)) fails e
        and e.message == "Say what each of the two took."
    }

    report(cast, cast.anna.client, id, cast.split((999, 999)))
    expect cast.supply().0 == 0
  })
}

test "a report is mailed to each of the two who didn't make it" {
  (is_voided, reporter) = (each(false, true), each("anna", "beni", "forester"))
  play(() => {
    cast = Cast()
    (id, client) = (due_outing(cast, is_voided), signed_in(reporter))
    since = after_earlier_mail()
    report(cast, client, id, cast.split((5, 1)))
    for name in ["anna", "beni", "forester"] {
      expect mail_to(name, since).size == if name == reporter or name == "forester" { 0 } else { 1 }
    }

    expect since.outgoing_calls("MAIL ").all(
      mail => mail.body.starts_with(
        "The wood that you took has been reported.\n\nBuchenhang, Mon, Mar 1\n5 Ster for anna and 1 Ster for beni\n"
      )
    )
  })
}

test "what's typed for someone stays theirs when the other becomes the proposer" with test_tabs {
  play(() => {
    cast = Cast()
    id = due_outing(cast, true)
    tab = cast.anna.client.open_tab("/outings/{id}")
    tab.type("Ster taken by anna on Mon, Mar 1", "5")
    cast.suggest(cast.beni, id, 4)
    expect becomes_true(15s, () => tab.is_visible("Accept"))
    tab.type("Ster taken by beni on Mon, Mar 1", "1")
    tab.click("Both are back from Mon, Mar 1")
    expect tab.texts(css(".history p")).last()
      == "anna reported both back from Mon, Mar 1, with 5 Ster for anna and 1 Ster for beni."
  })
}

// ## Corrections

test "a slip leaves the plot short, until the forester corrects it" with test_tabs {
  is_voided = each(false, true)
  play(() => {
    cast = Cast()
    (id, later) = (due_outing(cast, is_voided), cast.second_pair().agreed(13, shares: (2, 2)))
    since = after_earlier_mail()
    report(cast, cast.anna.client, id, cast.split((40, 2)))
    expect mail_to("beni", since) == ["The wood that you took has been reported."]
    expect cast.supply() == (0, 0) and cast.forester.open_tab("/").is_visible("Short by 4 Ster")
    expect cast.stage(later) is :agreed
    expect cast.approve(later) fails e
      and e.message == "The plot is short of wood, so nothing on it can be agreed or approved."

    (as_reported, stage, correcting) = (cast.seen_report(id), cast.stage(id), checkpoint())
    own = cast.anna.client.open_tab("/outings/{id}")
    expect own.texts(css(".reports strong")) == ["40 Ster for anna and 2 Ster for beni"]
    expect not own.is_visible("Correct Mon, Mar 1")
    expect cast.anna.client.send(
      Server.reports.correct(as_reported, cast.split((4, 2)), "Oops")
    ) fails e and e.kind is :forbidden

    office = cast.forester.open_tab("/outings/{id}")
    office.click("Correct Mon, Mar 1")
    office.type("Ster taken by anna", "4")
    office.type("Ster taken by beni", "2")
    office.type("Reason", "Typing slip")
    office.set_network(each(:ok, :lost_reply(1)))
    office.click("Save the correction")
    wait(45s)
    expect office.texts(css(".reports strong")) == ["4 Ster for anna and 2 Ster for beni"]
    expect office.texts(css(".history p")).last()
      == "The forester corrected the report for Mon, Mar 1 from 40 Ster for anna and 2 Ster for beni to 4 Ster for anna and 2 Ster for beni: Typing slip"
    for name in ["anna", "beni"] {
      expect mail_to(name, correcting) == ["The forester has corrected your report."]
    }

    expect correcting.outgoing_calls("MAIL ")[0].body.contains(
      "\n4 Ster for anna and 2 Ster for beni\n\nBefore: 40 Ster for anna and 2 Ster for beni\nReason: Typing slip\n"
    )
    expect cast.supply() == (4, 0) and cast.shortfalls() == [] and cast.stage(id) == stage
    cast.approve(later)
    expect cast.forester.send(
      Server.reports.correct(as_reported, cast.split((5, 2)), "Again")
    ) fails e and e.code == "changed_elsewhere"
  })
}

test "a correction has to change something, and figures that were changed back aren't those shown" {
  is_voided = each(false, true)
  play(() => {
    cast = Cast()
    id = due_outing(cast, is_voided)
    report(cast, cast.anna.client, id, Split(cast.beni.id, 2, cast.anna.id, 4))
    as_reported = cast.seen_report(id)
    expect cast.correct(id, (4, 2)) fails e and e.message == "Those are already the figures."
    cast.correct(id, (2, 4))
    cast.correct(id, (4, 2))
    expect cast.forester.send(
      Server.reports.correct(as_reported, cast.split((1, 1)), "Late")
    ) fails e and e.code == "changed_elsewhere"
    expect cast.supply().0 == 4
  })
}

test "a correction can't stand in for a report, and nobody corrects their own" {
  play(() => {
    cast = Cast()
    id = due_outing(cast, true)
    move_and_approve(cast, id, 1)
    report(cast, cast.anna.client, id, cast.split((1, 0)))
    for place in [0, 1, -1] {
      unreported = Seen.of(ReportedDay { ..cast.seen_report(id).value, place })
      expect cast.forester.send(
        Server.reports.correct(unreported, cast.split((1, 1)), "Early")
      ) fails e and e.message == "That day has no report."
    }

    cast.forester.send(Server.people.set_role(cast.anna.id, :forester))
    promoted = Cast { ..cast, forester: signed_in("anna") }
    expect promoted.correct(id, (0, 0)) fails e
      and e.message == "Another forester has to correct your own report."
  })
}

test "a correction needs no room in the history, or in the day's messages" {
  is_voided = each(false, true)
  play(() => {
    cast = Cast()
    (id, other) = (due_outing(cast, is_voided), cast.proposed(9))
    for i in 0..300 {
      cast.forester.send(Server.contact.write(if i < 296 { id } else { other }, "Well?"))
    }

    report(cast, cast.anna.client, id, cast.split((40, 2)))
    cast.correct(id, (4, 2))
    history = cast.anna.client.send(Server.outings.one(id)).history
    expect history.size == (if is_voided { 302 } else { 301 })
    expect history.last()?.event == some(
      :corrected(march(1), :divided(cast.split((40, 2))), cast.split((4, 2)), "Typing slip")
    )
  })
}

test "of two foresters who correct one report at once, one does" {
  play(() => {
    cast = Cast()
    (id, deputy) = (due_outing(cast, false), invited("deputy", :forester).0)
    report(cast, cast.anna.client, id, cast.split((40, 2)))
    racing = [
      cast.forester.new_call(
        Server.reports.correct(cast.seen_report(id), cast.split((4, 2)), "Slip")
      ),
      deputy.new_call(Server.reports.correct(cast.seen_report(id), cast.split((5, 2)), "Slip")),
    ]
    simulate(only: [], () => {
      replies = tasks.map_index(2, i => racing[i].send())
      expect replies.count(reply => reply.contains("changed_elsewhere")) == 1
      expect cast.supply().0 == if replies[0].status() == 200 { 4 } else { 3 }
    })
  })
}
