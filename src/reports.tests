import test_tabs { BrowserTab, css }
import server/scenarios
import ./fixtures { Cast, march }
import ./main { play }
import ./planning
import ./plots

with scenarios

// How many pairs are out today, and how many haven't reported back.
fn counts(office: BrowserTab) -> List<Text> { office.texts(css(".stats dd"))[..2] }

test "a pair that's out today stays on the desk if the plot closes or the outing is moved"
    with test_tabs {
  is_moved = each(false, true)
  play(() => {
    cast = Cast()
    id = cast.approved(1)
    if is_moved {
      cast.anna.client.send(Server.planning.change_day(cast.seen(id), march(3)))
    } else {
      cast.forester.send(Server.plots.set_closed(cast.plot_id, true))
    }

    expect counts(cast.forester.open_tab("/")) == ["1", "0"]
  })
}
