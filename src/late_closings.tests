// A closing or a reopening that's overtaken by another forester's.
import test_server
import test_tabs { BrowserTab, css }
import server/scenarios { checkpoint, wait }
import ./fixtures { Cast }
import ./main { play }
import ./people { invited }
import ./plots

with scenarios, test_tabs

// The same forest, for a second forester.
fn deputy_of(cast: Cast) -> Cast { Cast { ..cast, forester: invited("deputy", :forester).0 } }

fn is_closed(cast: Cast) -> Bool { cast.forester.send(Server.plots.one(cast.plot_id)).is_closed }

fn close(office: BrowserTab) {
  office.click("Close plot")
  office.click("Close it")
}

// Holds up the request that `press` makes for 25 seconds, and waits for its answer. Returns how
// many mails it led to.
fn held_up(office: BrowserTab, press: fn(), meanwhile: fn()) -> Int {
  office.set_network(:lost_request(test_server.every_time))
  press()
  meanwhile()
  wait(25s)
  since = checkpoint()
  office.set_network(:ok)
  wait(30s)
  since.outgoing_calls("MAIL").size
}

fn is_refused(office: BrowserTab) -> Bool {
  office.screen().contains("This plot has been closed or reopened since you saw it")
}

test "a late reopening doesn't undo a newer closing, until it's pressed again" {
  play(() => {
    cast = Cast()
    (deputy, id) = (deputy_of(cast), cast.approved(6))
    cast.close()
    office = cast.forester.open_tab("/plots/{cast.plot_id}")
    mailed = held_up(
      office,
      () => office.click("Reopen plot"),
      () => {
        _ = deputy.reopen()
        deputy.close()
      },
    )

    expect is_closed(cast) and cast.stage(id) is :cancelled and mailed == 0
    expect is_refused(office)
    office.click("Reopen plot")
    expect not is_closed(cast) and cast.stage(id) is :approved and not is_refused(office)
  })
}

test "a late closing doesn't undo a newer reopening, and isn't refused for anything else" {
  meanwhile = each("closed and reopened", "edited", "closed")
  play(() => {
    cast = Cast()
    (deputy, id) = (deputy_of(cast), cast.approved(6))
    office = cast.forester.open_tab("/plots/{cast.plot_id}")
    mailed = held_up(
      office,
      () => close(office),
      () => {
        if meanwhile == "edited" { deputy.edit_plot(price: 35) } else { deputy.close() }
        if meanwhile == "closed and reopened" { _ = deputy.reopen() }
      },
    )

    expect (is_closed(cast), cast.stage(id), mailed, is_refused(office)) == match meanwhile {
      "closed and reopened" => (false, :approved, 0, true)
      "edited" => (true, :cancelled, 2, false)
      else => (true, :cancelled, 0, false)
    }
  })
}
