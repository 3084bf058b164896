// What people write takes its direction from its first letter, wherever the page shows it.
import test_tabs { BrowserTab, css }
import server/scenarios
import ./account { joined }
import ./drafting
import ./main { play }
import ./rounds { edit_draft, offer, open_draft }
import ./running

with scenarios
with test_tabs

// "Bake at 180°C and then cool."
const step = "לאפות ב-180°C ואז לקרר"

test "a Hebrew step runs from the right, among English ones that don't" {
  play(() => {
    (ann, bo) = (joined("ann"), joined("bo"))
    id = ann.send(Server.drafting.start_from_example())
    edit_draft(ann, id, plan => { plan.steps[5].usual = step })
    tab = ann.open_tab("/trials/{id}")
    expect_only_last_step_is_reversed(tab)

    tab.click("Edit the draft")
    expect tab.count(css("textarea:dir(rtl)")) == 1 and tab.value(css("textarea:dir(rtl)")) == step

    open_draft(ann, id)
    offer(bo, id)
    cooks_tab = bo.open_tab("/trials/{id}")
    expect_only_last_step_is_reversed(cooks_tab)
    ann.send(Server.running.close(id))
    cooks_tab.reload()
    expect cooks_tab.is_visible("The most promising recipe")
    expect_only_last_step_is_reversed(cooks_tab)
  })
}

// A step's number hangs outside it, at the side where it starts, and needs room there.
fn expect_only_last_step_is_reversed(tab: BrowserTab) {
  list = tab.bounding_box(css(".steps"))
  expect tab.texts(css(".recipe li:dir(rtl)")) == [step]
  last = tab.bounding_box(css(".steps li:dir(rtl)"))
  expect list.x + list.width - (last.x + last.width) > 20.0
  expect tab.bounding_boxes(css(".steps li:dir(ltr)")).all(box => box.x - list.x > 20.0)
}
