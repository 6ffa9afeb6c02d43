import test_tabs
import server/scenarios { anonymous }
import ./account { joined }
import ./main { play }

with scenarios

test "a new forest has no plots, and a visitor can't ask for them" with test_tabs {
  play(() => {
    expect joined("anna").open_tab("/").is_visible("No plots are open at the moment.")
    expect anonymous().send(Server.plots.list()) fails e and e.kind is :signed_out
  })
}
