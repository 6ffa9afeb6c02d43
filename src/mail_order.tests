// The order in which a slow or failing relay accepts each person's mail.
import server/scenarios {
  Behavior, Checkpoint, kill, now, set_peer, set_peer_behavior, start, wait,
}
import ./fixtures/cast { Cast }
import ./fixtures/inboxes { after_earlier_mail }
import ./fixtures/turns { Turn, take_turn }
import ./main { play }
import ./outings
import ./planning

with scenarios

// A scene only records when a mail reaches the relay, so this remembers when the relay was slow.
data Relay { since: Checkpoint, slow_spells: List<(Int, Int)> = [] }

fn Relay.new() -> Relay { Relay { since: after_earlier_mail() } }

// The relay takes 20 seconds to accept each mail that reaches it during the step or a second after.
fn Relay.slowly(edit self, step: fn()) {
  began = now()
  set_peer("smtp", :slow(20s), optional: true)
  step()
  wait(1s)
  set_peer("smtp", :ok, optional: true)
  @slow_spells.push((began, now()))
}

data Accepted { at: Int, subject: Text, body: Text }

// Someone's mail, in the order that the relay has accepted it or will.
fn Relay.accepted(self, name: Str) -> List<Accepted> {
  @since.outgoing_calls("MAIL {name}@example.com")
    .map(call => {
      was_slow = @slow_spells.any(((began, ended)) => began <= call.at < ended)
      at = if was_slow { call.at + 20_000 } else { call.at }
      Accepted { at, subject: call.header("subject"), body: call.body }
    })
    .sorted_by(it => it.at)
}

test "a slow approval isn't overtaken by its cancellation, and holds up no other pair's mail" {
  play(() => {
    cast = Cast()
    (others, id) = (cast.second_pair(), cast.agreed(6))
    var relay = Relay()
    began = now()
    relay.slowly(() => cast.approve(id))
    wait(6s)
    cast.forester.send(Server.planning.call_off(cast.seen(id), "Storm"))
    wait(1s)
    _ = others.proposed(13)
    wait(1m)
    expect relay.accepted("dora").map(it => it.at < began + 20_000) == [true]
    for name in ["anna", "beni"] {
      expect relay.accepted(name).map(it => copy it.subject)
        == ["Outing on Sat, Mar 6: Approved", "Outing on Sat, Mar 6: Cancelled"]
    }
  })
}

data Standing { stage: Text, figures: Text? }

fn standing(cast: Cast, id: Str) -> Standing {
  details = cast.forester.send(Server.outings.one(id))
  figures = details.reports.first()?.report.haul
    .text(it => if it == cast.anna.id { "anna" } else { "beni" })
  Standing { stage: details.outing.stage.label, figures }
}

fn Accepted.describes(self, it: Standing) -> Bool {
  @subject.ends_with(": {it.stage}") or @body.lines()[3] == it.figures
}

type Mood = quick | slow | deferring

test "whatever the relay does with each mail, someone's mail never goes back in time" {
  set_time_limit(3m)
  (day, turns): (Int, List<Turn>) = each(
    (6, [:approve, :move(13), :call_off(false)]),
    (6, [:approve, :mishap(:closed), :reopen, :mishap(:tool_sold)]),
    (1, [:approve, :report, :correct(4)]),
    (1, [:approve, :report, :correct(4), :correct(5), :correct(6)]),
  )

  // The last turn's mail is the one that could overtake, so these are for the three before it.
  moods = [Mood.quick, each(Mood.all), each(Mood.all), each(Mood.all)]
  gap = each(3s, 17s)
  play(() => {
    cast = Cast()
    id = cast.agreed(day)
    var relay = Relay(), standings = List<Standing>()
    for at, turn in turns {
      match moods.get(turns.size - 1 - at) else :quick {
        :quick => take_turn(cast, id, turn)
        :slow => relay.slowly(() => take_turn(cast, id, turn))
        :deferring => {
          set_peer("smtp", :status(452), optional: true)
          take_turn(cast, id, turn)
          wait(1s)
          set_peer("smtp", :ok, optional: true)
        }
      }

      standings.push(standing(cast, id))
      wait(gap)
    }

    wait(30m)
    mails = relay.accepted("beni")
    var reached = 0
    for mail in mails {
      ahead = standings[reached..].find_where(it => mail.describes(it))
      expect ahead is not none
      reached += ahead else 0
    }

    expect mails.size == turns.size and mails[mails.size - 1].describes(standing(cast, id))
  })
}

test "a mail about a report keeps its turn in a backlog that's minutes old" {
  set_time_limit(2m)
  (is_restarted, is_first_deferred) = (each(false, true), each(false, true))
  play(() => {
    cast = Cast()
    id = cast.agreed(1)
    since = after_earlier_mail()
    set_peer("smtp", if is_first_deferred { :status(452) } else { :slow(20s) })
    take_turn(cast, id, :approve)
    wait(2s)
    set_peer("smtp", :slow(20s), optional: true)
    take_turn(cast, id, :report)
    for steres in 0..8 { take_turn(cast, id, :correct(steres)) }
    if is_restarted { kill() }
    wait(10m)
    set_peer("smtp", :ok, optional: true)
    if is_restarted { start([]) }
    wait(2h)
    figures = since.outgoing_calls("MAIL beni@example.com")
      .filter(it => it.header("subject").contains("Report"))
      .map(it => it.body.lines()[3].cut(' ').0.to_int() else never)

    // The mail that the relay was working on at the kill is sent again.
    repeated: List<Int> = if is_restarted and is_first_deferred { [40] } else { [] }
    expect figures == repeated + [40, 0, 1, 2, 3, 4, 5, 6, 7]
  })
}

// Has Beni mailed a report and twenty corrections of it.
fn pester(cast: Cast, id: Str) {
  take_turn(cast, id, :report)
  for steres in 0..20 { cast.correct(id, (steres % 2, 0)) }
}

test "however much mail is waiting for a slow or a full mailbox, others get theirs at once" {
  set_time_limit(2m)
  is_full = each(false, true)
  play(() => {
    cast = Cast()
    (others, id) = (cast.second_pair(), cast.approved(1))
    var relay = Relay()
    if is_full {
      set_peer_behavior("smtp", Behavior { response: :status(452), path: "beni@example.com" })
      pester(cast, id)
    } else {
      relay.slowly(() => pester(cast, id))
    }

    for sent, pause in [0s, 1s, 2s, 5s, 10s, 30s, 2m, 5m] {
      wait(pause)
      _ = others.proposed(6 + sent)
      wait(500ms)
      expect relay.accepted("dora").count(it => it.at <= now()) == sent + 1
    }
  })
}
