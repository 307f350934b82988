// The examples in README.md.
import test_tabs { css, open_tab }
import server/scenarios { checkpoint, wait }
import ./account { mailed_code }
import ./helpers { lock_in }
import ./main { play }

with scenarios, test_tabs

test "the fence that's worked through scores as it says, with and without a leader" {
  play(() => {
    tab = open_tab("/how-to-play")
    wait(10s)
    expect tab.texts(css(".commentary dd")) == [
      "Ada leads, and pays a point.",
      "Ben follows.",
      "Cleo follows.",
      "One sheep eats all 9 clover.",
      "20 clover ÷ 3 sheep = 6 each, with 2 discarded.",
    ]
    expect tab.texts(css(".bubble")) == ["+5", "+6", "+6", "+9"]

    tab.type("Ada's choice", "After 1")
    wait(10s)
    expect tab.texts(css(".bubble")) == ["+2", "+2", "+2", "+2"]
  })
}

test "a first match goes as it's shown" {
  play(() => {
    (tab, since) = (open_tab("/"), checkpoint())
    tab.click("Create an account")
    tab.type("Email", "ann@example.com")
    tab.type("Name", "Ann")
    tab.type("Password", "clover-all-day")
    tab.click("Join")
    tab.type("Code", mailed_code("ann", since))
    tab.click("Join")

    tab.type("Match name", "First try")
    tab.type("Fences", "1")
    tab.click("Gather a flock")
    tab.click(css("button strong", text: "+ Dolly"))
    tab.click("Start the match")
    lock_in(tab, "Lead")
    wait(10s)
    expect tab.texts(css(".commentary dd"))[..2]
      == ["Ann leads, and pays a point.", "Dolly follows."]

    tab.click("See who won")
    totals = tab.texts(css(".standings .total")).filter_map(cell => cell.to_int())
    expect tab.is_visible("Dolly wins!") and totals[0] == totals[1] + 1
  })
}
