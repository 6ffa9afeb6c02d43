import server/scenarios { Checkpoint, checkpoint, kill, set_peer, start, wait }
import ./fixtures/accounts { id_of, invited }
import ./fixtures/cast { Cast }
import ./fixtures/inboxes { after_earlier_mail, mail_to, off, subjects_to }
import ./fixtures/turns { Turn, take_turn }
import ./main { play }
import ./people
import ./planning
import ./roles { Role }

with scenarios

test "each step is mailed to those who didn't take it, and the forester hears of agreements" {
  play(() => {
    (cast, agreed) = (Cast(), "Both have agreed. It's now up to the forester.")
    since = checkpoint()
    id = cast.proposed(6)
    expect mail_to("beni", since)
      == ["This outing has been proposed, and is waiting for an answer."]
    cast.accept(cast.beni, id)
    expect mail_to("forester", since) == [agreed] and mail_to("anna", since) == [agreed]

    later = checkpoint()
    cast.approve(id)
    wait(30s)
    cast.anna.set_tools([])
    expect mail_to(each("anna", "beni"), later) == ["The forester has approved this outing.", off]
  })
}

test "a mail that's held up by an outage and a restart doesn't announce a withdrawn approval" {
  play(() => {
    cast = Cast()
    set_peer("smtp", :down)
    _ = cast.approved(6)
    cast.anna.set_tools([])
    kill()
    since = checkpoint()
    set_peer("smtp", :ok)
    start([])
    wait(15m)
    received = mail_to("beni", since)
    expect received == [off, off, off]
  })
}

test "when an approved outing is moved, the partner is told that its old day is off" {
  play(() => {
    cast = Cast()
    id = cast.approved(6)
    since = after_earlier_mail()
    cast.suggest(cast.anna, id, 13)
    expect mail_to("beni", since) == ["The plan for Sat, Mar 6 is off. Please don't set out."]
    expect since.outgoing_calls("MAIL beni@example.com")[0].body.contains("Buchenhang, Sat, Mar 13")
  })
}

test "the mails about a proposal, an agreement and an approval give the shares and the price" {
  play(() => {
    (cast, since) = (Cast(), checkpoint())
    id = cast.proposed(6, shares: (4, 3))
    cast.edit_plot(price: 35)
    wait(30s)
    cast.accept(cast.beni, id)
    wait(30s)
    cast.approve(id)
    wait(30s)
    expect since.outgoing_calls("MAIL ").map(it => Text(it.body.lines()[4]))
      == List.filled(5, Text("4 Ster for anna and 3 Ster for beni, at €32.50 per Ster"))
  })
}

test "when other shares undo an approval, the partner is told not to set out" {
  play(() => {
    cast = Cast()
    id = cast.approved(6)
    since = after_earlier_mail()
    cast.suggest(cast.anna, id, 6, shares: (2, 2))
    expect mail_to("beni", since) == ["The plan for Sat, Mar 6 is off. Please don't set out."]
  })
}

test "an address that was invited as a forester, and never accepted, isn't mailed about outings" {
  play(() => {
    cast = Cast()
    cast.forester.send(Server.people.invite("Franz", "mistyped@example.com", :forester))
    wait(240h)
    since = checkpoint()
    _ = cast.agreed(20)
    expect mail_to("forester", since).size == 1 and mail_to("mistyped", since).is_empty()
  })
}

test "a mail that was held up doesn't tell a former forester of a pair's later plans" {
  play(() => {
    (cast, (_, deputy_id)) = (Cast(), invited("deputy", :forester))
    set_peer("smtp", :down)
    id = cast.agreed(6)
    cast.forester.send(Server.people.set_role(deputy_id, :resident))
    cast.suggest(cast.anna, id, 13)
    since = checkpoint()
    set_peer("smtp", :ok)
    wait(15m)
    expect mail_to("deputy", since).is_empty()
  })
}

fn set_account(cast: Cast, id: Str, role: Role, is_disabled: Bool) {
  cast.forester.send(Server.people.set_role(id, role))
  cast.forester.send(Server.people.set_disabled(id, is_disabled))
}

test "an outsider is mailed just if they could open the outing, at the step and at the sending" {
  set_time_limit(2m)
  has_accepted = each(true, false)
  at_step = (each(Role.all), each(false, true))
  at_sending = (each(Role.all), each(false, true))
  play(() => {
    cast = Cast()
    if has_accepted {
      _ = invited("franz")
    } else {
      cast.forester.send(Server.people.invite("franz", "franz@example.com", :resident))
      wait(30s)
    }

    franz_id = id_of(cast.forester, "franz")
    set_account(cast, franz_id, at_step.0, at_step.1)
    set_peer("smtp", :down)
    _ = cast.agreed(6)
    set_account(cast, franz_id, at_sending.0, at_sending.1)
    since = checkpoint()
    set_peer("smtp", :ok)
    wait(15m)
    could_open = has_accepted and at_step == (:forester, false) and at_sending == (:forester, false)
    expect mail_to("franz", since).size == if could_open { 1 } else { 0 }
  })
}

fn booked_day(cast: Cast, id: Str) -> Int? {
  terms = cast.seen(id).value
  if terms.status is :agreed | :approved { terms.day.day } else { none }
}

fn calls_off(mail: Str, day: Int) -> Bool {
  mail.contains("The plan for Sat, Mar {day} is off. Please don't set out.")
    or mail.contains("{off}\n\nBuchenhang, Sat, Mar {day}\n")
}

test "a partner is mailed that each agreed day they lose is off, and no other" {
  set_time_limit(2m)
  earlier: List<Turn> =
    each([], [:move(13)], [:move(13), :accept], [:move(13), :move(6), :accept, :approve])
  last: Turn = each(
    :move(20),
    :accept,
    :call_off(false),
    :call_off(true),
    :mishap(:tool_sold),
    :mishap(:closed),
  )
  is_held_up = each(false, true)
  play(() => {
    cast = Cast()
    id = cast.approved(6)
    wait(30s)
    if is_held_up { set_peer("smtp", :down, optional: true) }
    var agreed_days = Set.of([6]), since = checkpoint()
    for turn in earlier + [last] {
      take_turn(cast, id, turn) catch e {
        expect turn is :accept and e.message == "That's already agreed."
      }

      if booked_day(cast, id) is some(day) { agreed_days.add(day) }
    }

    if is_held_up {
      since = checkpoint()
      set_peer("smtp", :ok, optional: true)
    }

    wait(15m)
    mails = since.outgoing_calls("MAIL beni@example.com")
    for day in agreed_days {
      is_called_off = mails.any(mail => calls_off(mail.body, day))
      if booked_day(cast, id) != day {
        expect is_called_off
      } else if is_held_up {
        expect not is_called_off
      }
    }
  })
}

// ## Subjects

// Each mail has gone before the next step.
fn approved_slowly(cast: Cast, day: Int) -> Text {
  id = cast.proposed(day, shares: (4, 3))
  wait(30s)
  cast.accept(cast.beni, id)
  wait(30s)
  cast.approve(id)
  wait(30s)
  id
}

test "the subjects follow an outing through a closing, a reopening and another day" {
  play(() => {
    cast = Cast()
    cast.edit_plot(steres: 20)
    since = after_earlier_mail()
    id = approved_slowly(cast, 6)
    cast.close()
    wait(30s)
    _ = cast.reopen()
    wait(30s)
    cast.suggest(cast.anna, id, 13)
    expect subjects_to("beni", since) == [
      "Outing on Sat, Mar 6: Proposed",
      "Outing on Sat, Mar 6: Approved",
      "Outing on Sat, Mar 6: Cancelled",
      "Back on. Outing on Sat, Mar 6: Approved",
      "The plan for Sat, Mar 6 is off. Outing on Sat, Mar 13: Proposed",
    ]
  })
}

test "the subjects follow today's outing through its report and a correction" {
  play(() => {
    cast = Cast()
    cast.edit_plot(steres: 20)
    since = after_earlier_mail()
    id = approved_slowly(cast, 1)
    cast.anna.client.send(Server.planning.report_back(cast.seen(id), cast.split((4, 3))))
    wait(30s)
    cast.correct(id, (4, 2))
    expect subjects_to("beni", since) == [
      "Outing on Mon, Mar 1: Proposed",
      "Outing on Mon, Mar 1: Out today",
      "Outing on Mon, Mar 1: Reported",
      "Outing on Mon, Mar 1: Report corrected",
    ]
  })
}
