import test_tabs { css, open_tab }
import server/scenarios
import ./account { join_by_form, joined }
import ./main { play }

with scenarios

test "a newcomer founds a choir, which has to have a name" with test_tabs {
  play(() => {
    tab = open_tab("/")
    join_by_form(tab, "Ann")
    expect tab.is_visible("You aren't in a choir yet.")
    tab.type("Choir name", " ")
    tab.click("Found it")
    expect tab.is_visible("Name your choir, in up to 60 characters.")
    tab.type("Choir name", "Larks")
    tab.click("Found it")
    expect tab.texts(css(".choir-list small")) == ["Hosted by Ann · 1 voice"]
    expect joined("Bo").send(Server.choirs.mine()).is_empty()
  })
}
