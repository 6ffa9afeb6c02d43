// Follows the steps under "Try it" in README.md. If you change either, change the other.
import test_tabs { BrowserTab, css, open_tab }
import server/scenarios
import ./fixtures/accounts { join_by_form, sign_in_by_form }
import ./main { play }

with scenarios, test_tabs

fn switch_to(tab: BrowserTab, name: Str) {
  tab.click("Sign out")
  sign_in_by_form(tab, name, "a-password")
}

fn join_with(tab: BrowserTab, name: Str, tool: Str) {
  tab.click("Sign out")
  join_by_form(tab, name)
  for label in ["My kit", tool, "Save"] { tab.click(label) }
}

test "the README's example leads from an empty forest to a line in the wood book" {
  set_time_limit(2m)
  play(() => {
    tab = open_tab("/")
    sign_in_by_form(tab, "forester", "a-password")
    tab.click("Plots")
    tab.click("List a plot")
    tab.type("Name", "Buchenhang")
    tab.type("Total amount in Ster", "20")
    tab.type("Price per Ster in €", "32.50")
    tab.type("Last day to work", "2027-03-31")
    for label in ["Chainsaw", "Trailer", "Chainsaw training", "List it"] { tab.click(label) }

    join_with(tab, "Anna", "Trailer")
    join_with(tab, "Beni", "Chainsaw")
    tab.click("Add Chainsaw training")
    tab.type("Who issued it, and when?", "Kelheim, 2025")
    tab.click("Send to the forester")

    switch_to(tab, "forester")
    tab.click("Admit anna@example.com")
    tab.click("Admit beni@example.com")
    tab.click("Verify Beni's chainsaw training")

    switch_to(tab, "anna")
    for label in ["Buchenhang", "Propose a day to Beni", "Mon, Mar 1"] { tab.click(label) }
    tab.type("Your share in Ster", "4")
    tab.type("Beni's share in Ster", "3")
    tab.click("Propose Mon, Mar 1")

    for (name, decision) in [("beni", "Accept"), ("forester", "Approve")] {
      switch_to(tab, name)
      tab.click(css("a.outing"))
      tab.click(decision)
    }

    switch_to(tab, "anna")
    tab.click(css("a.outing"))
    tab.type("Ster taken by Anna", "4")
    tab.type("Ster taken by Beni", "3")
    tab.click("Both are back")
    tab.click("Book")
    expect tab.texts(css("tbody td")) == ["Mar 1, 2027", "Buchenhang", "4", "€32.50", "€130.00"]

    switch_to(tab, "forester")
    tab.click("Book")
    expect tab.texts(css(".stats dd, .account h2")) == ["7", "€227.50", "Anna", "Beni"]
  })
}
