import calls { Edit, Seen }
import test_tabs { css, open_tab }
import time
import server/scenarios { anonymous }
import ../share/plan { Change, Line, Plan }
import ./account { join_by_form, joined }
import ./drafting
import ./helpers { open_cookies, open_plan }
import ./main { play }
import ./running

with scenarios

test "a newcomer is told how it works, and a visitor has to sign in" with test_tabs {
  play(() => {
    tab = open_tab("/")
    join_by_form(tab, "ann")
    expect tab.is_visible("Bake two coded batches") and tab.title() == "My kitchen"
    tab.click("Sign out")
    expect tab.is_visible("Sign in")
    expect anonymous().send(Server.listings.kitchen()) fails e and e.kind is :signed_out
  })
}

test "each trial is listed by its stage, and a draft only for its writer" with test_tabs {
  play(() => {
    (ann, tab) = (joined("ann"), joined("bo").open_tab("/open"))
    expect tab.is_visible("No trial is looking for cooks right now.")
    ann.send(Server.running.close(open_cookies(ann)))
    _ = open_cookies(ann)
    _ = ann.send(Server.drafting.start("Toast", "", ""))
    tab.reload()
    expect tab.texts(css("li .status")) == ["Looking for cooks"]
    tab.click("Results")
    expect tab.texts(css("li .status")) == ["Results are in"]
    expect ann.open_tab("/").texts(css("#writing .status"))
      == ["Draft", "Your trial is open", "Results are in"]
  })
}

test "the oldest of 25 open trials is on the second page" with test_tabs {
  play(() => {
    ann = joined("ann")
    oldest = open_cookies(ann)
    for _ in 0..24 { _ = open_cookies(ann) }
    tab = ann.open_tab("/open")
    expect tab.count(css("li.card")) == 24
    tab.click("Older trials")
    expect tab.attribute(css("li.card a"), "href") == "/trials/{oldest}"
  })
}

test "one writer's extreme ids and deadline don't break the lists for others" with test_tabs {
  play(() => {
    mal = joined("mal")
    huge = Int.max_value()
    plan = Plan {
      title: "Odd",
      changes: [Change { id: huge, name: "Rye" }],
      ingredients: [Line { id: huge, usual: "bread", change_id: huge, changed: "rye" }],
      steps: [Line { id: huge, usual: "Toast it." }],
    }

    _ = open_plan(mal, plan, time.parse("9999-12-31T23:59:59Z"))

    tab = test_tabs.open_blank_tab()
    tab.set_time_zone("Pacific/Auckland")
    tab.visit("/open")
    join_by_form(tab, "bo")
    tab.click("Odd")
    tab.click("Deal my two recipes")
    expect tab.is_visible("Toast it.")
  })
}
