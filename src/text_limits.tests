// The limits on what's typed count characters, and not bytes.
import test_tabs { BrowserTab, css }
import server/scenarios
import ./fixtures/cast { Cast }
import ./main { play }
import ./plots

with scenarios, test_tabs

// Sends a form with one character too many, which is refused, and then with as many as fit.
fn fill(tab: BrowserTab, field: Str, button: Str, limit: Int, refusal: Str) {
  tab.type(field, "ü".repeat(limit + 1))
  tab.click(button)
  expect tab.texts(css(".field-error")) == [refusal]
  tab.type(field, "ü".repeat(limit))
  tab.click(button)
  expect tab.count(css(".field-error")) == 0
}

test "a plot's name takes 60 characters" {
  play(() => {
    cast = Cast()
    office = cast.forester.open_tab("/plots/{cast.plot_id}")
    office.click("Edit plot")
    fill(office, "Name", "Save", 60, "Enter a name of up to 60 characters.")
    expect cast.forester.send(Server.plots.one(cast.plot_id)).details.name == "ü".repeat(60)
  })
}

test "a certificate takes 200 characters" {
  play(() => {
    anna = Cast().anna
    tab = anna.client.open_tab("/kit")
    tab.click("Add Winch training")
    refusal = "Describe the certificate in up to 200 characters."
    fill(tab, "Who issued it, and when?", "Send to the forester", 200, refusal)
    expect anna.certificate(:winch).value.evidence == "ü".repeat(200)
  })
}

test "a reason takes 300 characters" {
  play(() => {
    cast = Cast()
    id = cast.approved(6)
    tab = cast.anna.client.open_tab("/outings/{id}")
    tab.click("Call off")
    fill(tab, "Reason", "Call off the outing", 300, "Give a reason of up to 300 characters.")
    expect cast.stage(id) is :cancelled
    expect tab.texts(css(".history p"))[3..] == ["anna called it off: {"ü".repeat(300)}"]
  })
}

test "a message takes 1,000 characters" {
  play(() => {
    cast = Cast()
    tab = cast.anna.client.open_tab("/outings/{cast.proposed(6)}")
    fill(tab, "Message", "Send", 1_000, "Write up to 1,000 characters.")
    expect tab.texts(css(".message")) == ["ü".repeat(1_000)]
  })
}
