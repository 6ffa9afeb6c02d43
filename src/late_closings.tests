// A closing or a reopening that's overtaken by another forester's.
import test_server
import test_tabs { BrowserTab, css }
import server/scenarios { checkpoint, wait }
import ./fixtures/cast { Cast }
import ./main { play }
import ./plots

with scenarios, test_tabs

fn is_closed(cast: Cast) -> Bool { cast.forester.send(Server.plots.one(cast.plot_id)).is_closed }

fn close(office: BrowserTab) {
  office.click("Close plot")
  office.click("Close it")
}

// Holds up the request that `press` makes for 25 seconds, and waits for its answer. Returns how
// many mails it led to.
fn held_up(office: BrowserTab, press: fn(), meanwhile: fn()) -> Int {
  office.set_network(:lost_request(test_server.every_time))
  press()
  meanwhile()
  wait(25s)
  since = checkpoint()
  office.set_network(:ok)
  wait(30s)
  since.outgoing_calls("MAIL").size
}

fn is_refused(office: BrowserTab) -> Bool {
  office.screen().contains("This plot has been closed or reopened since you saw it")
}

test "a late reopening doesn't undo a newer closing, until it's pressed again" {
  play(() => {
    cast = Cast()
    (deputy, id) = (cast.second_forester(), cast.approved(6))
    cast.close()
    office = cast.forester.open_tab("/plots/{cast.plot_id}")
    mailed = held_up(
      office,
      () => office.click("Reopen plot"),
      () => {
        _ = deputy.reopen()
        deputy.close()
      },
    )

    expect is_closed(cast) and cast.stage(id) is :cancelled and mailed == 0
    expect is_refused(office)
    office.click("Reopen plot")
    expect not is_closed(cast) and cast.stage(id) is :approved and not is_refused(office)
  })
}

test "a late closing doesn't undo a newer reopening, and isn't refused for anything else" {
  meanwhile = each("closed and reopened", "edited", "closed")
  play(() => {
    cast = Cast()
    (deputy, id) = (cast.second_forester(), cast.approved(6))
    office = cast.forester.open_tab("/plots/{cast.plot_id}")
    mailed = held_up(
      office,
      () => close(office),
      () => {
        if meanwhile == "edited" { deputy.edit_plot(price: 35) } else { deputy.close() }
        if meanwhile == "closed and reopened" { _ = deputy.reopen() }
      },
    )

    expect (is_closed(cast), cast.stage(id), mailed, is_refused(office)) == match meanwhile {
      "closed and reopened" => (false, :approved, 0, true)
      "edited" => (true, :cancelled, 2, false)
      else => (true, :cancelled, 0, false)
    }
  })
}

type Deed = switch | edit_plot

// Returns how many times the plot was closed or reopened.
fn carry_out(deputy: Cast, deeds: [Deed]) -> Int {
  for number, deed in deeds {
    match deed {
      :edit_plot => deputy.edit_plot(steres: 11 + number)
      :switch => if is_closed(deputy) { _ = deputy.reopen() } else { deputy.close() }
    }

    wait(1s)
  }

  deeds.count(it => it is :switch)
}

fn press(office: BrowserTab) {
  if office.is_visible("Close plot") { close(office) } else { office.click("Reopen plot") }
}

// Where a forester's decision can be when another's overtakes it.
type Delay = on_its_way | on_a_stale_screen | in_the_dialog

test "wherever a decision is overtaken, it's refused just if it would undo what came since" {
  set_time_limit(3m)
  (was_closed, delay): (Bool, Delay) = each(
    (false, :on_its_way),
    (true, :on_its_way),
    (false, :on_a_stale_screen),
    (true, :on_a_stale_screen),
    (false, :in_the_dialog),
  )
  deeds = [each(Deed.all), each(Deed.all), each(Deed.all)]
  play(() => {
    cast = Cast()
    (deputy, id) = (cast.second_forester(), cast.approved(6))
    if was_closed { cast.close() }
    office = cast.forester.open_tab("/plots/{cast.plot_id}")
    var switches = 0
    match delay {
      :on_its_way =>
        _ = held_up(office, () => press(office), () => { switches = carry_out(deputy, deeds) })
      :on_a_stale_screen => {
        office.set_network(:offline)
        switches = carry_out(deputy, deeds)
        press(office)
        office.set_network(:ok)
        wait(30s)
      }
      :in_the_dialog => {
        office.click("Close plot")
        office.set_network(:offline)
        switches = carry_out(deputy, deeds)
        office.set_network(:ok)
        wait(30s)

        // The question goes away by itself once the plot is shown as closed.
        if not is_closed(cast) { office.click("Close it") }
      }
    }

    // If the deputy has switched it at all, it's as they left it.
    ends_closed = if switches == 2 { was_closed } else { not was_closed }
    expect is_closed(cast) == ends_closed and is_refused(office) == (switches == 2)
    expect cast.stage(id) == if ends_closed { :cancelled } else { :approved }
  })
}

test "on a screen that keeps up, one change shows in the button, and more can have been missed" {
  set_time_limit(2m)
  (own_presses, switches) = (each(0..=2), each(0..=3))
  play(() => {
    cast = Cast()
    (deputy, office) = (cast.second_forester(), cast.forester.open_tab("/plots/{cast.plot_id}"))
    for number in 0..own_presses {
      press(office)
      if number == 1 { office.click("Done") }
    }

    _ = carry_out(deputy, List.filled(switches, Deed.switch))
    was_closed = is_closed(cast)
    press(office)
    expect is_refused(office) == (switches > 1)
    if switches > 1 {
      expect is_closed(cast) == was_closed
      press(office)
    }

    expect is_closed(cast) != was_closed
  })
}
