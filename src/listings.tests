import test_tabs { open_tab }
import server/scenarios { anonymous }
import ./account { join_by_form }
import ./main { play }

with scenarios

test "a newcomer is told how it works, and a visitor has to sign in" with test_tabs {
  play(() => {
    tab = open_tab("/")
    join_by_form(tab, "ann")
    expect tab.is_visible("Bake two coded batches") and tab.title() == "My kitchen"
    tab.click("Sign out")
    expect tab.is_visible("Sign in")
    expect anonymous().send(Server.listings.kitchen()) fails e and e.kind is :signed_out
  })
}
