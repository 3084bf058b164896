import test_tabs { BrowserTab, css }
import server/scenarios { TestClient, wait }
import ../share/plan { Changes, Line, Plan }
import ./account { joined }
import ./cookies { brown_butter, chill, walnuts }
import ./helpers {
  Interruption, edit_draft, interrupt, offer, open_cookies, open_draft, open_next, open_plan,
}
import ./main { play }
import ./listings
import ./trial_page
import ./running

with scenarios

const loads: List<Load> = [
  Load { change_id: 1, coverage: 0 },
  Load { change_id: 2, coverage: 0 },
  Load { change_id: 3, coverage: 0 },
]

test "a cook who comes back gets the same pair, unless they rule it out" (seed: Int) {
  var rng = random.new(seed)
  first = next_entry(none, loads, [3], edit rng)
  left = Entry { ..first, has_left: true }
  expect next_entry(left, loads, [3], edit rng) == first

  second = next_entry(left, loads, [3, first.pair.tested], edit rng)
  expect [first.pair.tested, second.pair.tested].sorted() == [1, 2]
    and second.pair.shared.is_empty()
  expect Set.of(second.used_codes).size == 4
}

test "each mistake in volunteering is explained" {
  play(() => {
    (ann, bo, cy) = (joined("ann"), joined("bo"), joined("cy"))
    id = open_cookies(ann, Clock.now() + 10m)
    expect offer(ann, id) fails e and e.message.contains("can't cook in your own trial")
    expect offer(bo, id, [brown_butter, chill, walnuts]) fails e
      and e.message.contains("ruled out every change")
    expect offer(bo, id, [99]) fails e and e.message == "That change isn't in this trial."
    offer(bo, id)
    expect offer(bo, id) fails e and e.message == "You already have your two recipes."
    wait(10m)
    expect offer(cy, id) fails e and e.message == "This trial has closed."
  })
}

test "a cook isn't dealt a change that was added after they read the list" {
  play(() => {
    (ann, bo) = (joined("ann"), joined("bo"))
    id = open_cookies(ann)
    stale_offer = Server.volunteering.volunteer(id, Seen.of(cookies.example().changes), [walnuts])
    ann.send(Server.running.return_to_draft(id))
    edit_draft(ann, id, plan => { plan.changes[0].name = "Add peanuts" })
    open_draft(ann, id)
    expect bo.send(stale_offer) fails e and e.message.contains("read them again")
  })
}

test "a trial can't go back to being a draft once someone has volunteered" {
  play(() => {
    ann = joined("ann")
    id = open_cookies(ann)
    offer(joined("bo"), id)
    expect ann.send(Server.running.return_to_draft(id)) fails e
      and e.message == "Someone has volunteered, so the recipe is fixed."
  })
}

test "a cook rules out two changes, and is dealt two whole recipes that differ in the third"
    with test_tabs {
  play(() => {
    _ = open_cookies(joined("ann"))
    tab = joined("bo").open_tab("/open")
    tab.click("Chocolate chip cookies")
    expect tab.is_visible("Contains tree nuts")
    tab.click("Rule out Brown the butter")
    tab.click("Rule out Add walnuts")
    tab.click("Deal my two recipes")
    tab.click("Mark what the other batch doesn't have")

    var marked = List<Text>()
    for code in tab.texts(css("[role=tab] .tape")) {
      tab.click(css("[role=tab] .tape", text: code))
      expect tab.texts(css(".recipe .tape")) == [code]
      expect tab.count(css(".ingredients li")) == 6 and tab.count(css(".steps li")) == 5
      marked.append(tab.texts(css("mark")))
    }

    expect marked.sorted() == [
      "Rest the dough in the fridge for 24 hours.",
      "Rest the dough on the counter for 15 minutes.",
    ]
    expect not tab.received_text().contains("amber") and not tab.received_text().contains("Fold in")
  })
}

test "a step that one batch repeats is marked" with test_tabs {
  play(() => {
    plan = Plan {
      title: "Bread",
      changes: [Change { id: 1, name: "An extra fold" }],
      ingredients: [Line { id: 1, usual: "dough" }],
      steps: [
        Line { id: 2, usual: "Fold it." },
        Line { id: 3, usual: "Rest it." },
        Line { id: 4, usual: "", change_id: 1, changed: "Fold it." },
      ],
    }

    id = open_plan(joined("ann"), plan)
    tab = joined("bo").open_tab("/trials/{id}")
    tab.click("Deal my two recipes")
    tab.click("Mark what the other batch doesn't have")
    if tab.count(css(".steps li")) == 2 { tab.click(css("[role=tab]:last-child")) }
    expect tab.count(css("mark")) == 1 and tab.texts(css("li:last-child mark")) == ["Fold it."]
  })
}

test "a cook who can't make their recipes hands them back, and rules the change out"
    with test_tabs {
  play(() => {
    (bo, id) = (joined("bo"), open_cookies(joined("ann")))
    offer(bo, id, [chill])
    tab = bo.open_tab("/trials/{id}")
    tab.click("I can't make these")
    tab.click("Hand them back")
    expect bo.send(Server.listings.kitchen()).cooking.is_empty()
    expect tab.is_checked("Rule out Chill the dough")
      and tab.is_disabled("Rule out Chill the dough")
    tab.click("Rule out Add walnuts")
    tab.click("Deal my two recipes")

    :cooking(batches) = bo.send(Server.trial_page.get(id)).content else never
    expect batches.map(batch => batch.recipe.steps.size) == [5, 5]
    expect batches.count(batch => batch.recipe.steps[0].contains("amber")) == 1
    expect batches.all(batch => batch.recipe.steps[3].contains("counter"))
  })
}

test "a cook's ticks are kept while the writer takes the trial down to mend it" with test_tabs {
  play(() => {
    ann = joined("ann")
    id = open_cookies(ann)
    tab = joined("bo").open_tab("/trials/{id}")
    tab.click("Rule out Add walnuts")
    reopen_with(ann, id, cookies.example().changes)
    expect tab.is_checked("Rule out Add walnuts")
  })
}

test "a tick for a change that the writer has removed doesn't stop a cook" with test_tabs {
  play(() => {
    (ann, bo) = (joined("ann"), joined("bo"))
    id = open_cookies(ann)
    tab = bo.open_tab("/trials/{id}")
    tab.click("Rule out Chill the dough")
    tab.click("Rule out Add walnuts")
    reopen_with(ann, id, cookies.example().changes[..2])
    tab.click("Deal my two recipes")
    bo.send(Server.volunteering.leave(id, Seen.of(0)))
    expect bo.send(Server.trial_page.get(id)).content == :volunteering([chill], [])
  })
}

// The writer takes her cookies down for long enough that a cook's page notices.
fn reopen_with(writer: TestClient, id: Str, changes: Changes) {
  writer.send(Server.running.return_to_draft(id))
  wait(5s)
  edit_draft(writer, id, plan => { plan.changes = changes })
  open_draft(writer, id)
  wait(5s)
}

test "whatever interrupts a cook, what they ticked is what's ruled out" with test_tabs {
  play(() => {
    (ann, bo) = (joined("ann"), joined("bo"))
    id = open_cookies(ann)
    var tab = bo.open_tab("/trials/{id}")
    tab.click("Rule out Add walnuts")
    if each(false, true) { reopen_with(ann, id, cookies.example().changes.reversed()) }
    tab = interrupt(bo, tab, Interruption.all[each(0..4)])
    tab.click("Deal my two recipes")
    bo.send(Server.volunteering.leave(id, Seen.of(0)))
    expect bo.send(Server.trial_page.get(id)).content == :volunteering([walnuts], [])
  })
}

test "a locked tick doesn't cost an interrupted cook their others" with test_tabs {
  play(() => {
    (ann, bo) = (joined("ann"), joined("bo"))
    first = open_cookies(ann)
    offer(bo, first, [chill])
    bo.send(Server.volunteering.leave(first, Seen.of(0)))
    id = if each(false, true) { open_next(ann, first) } else { first }
    var tab = bo.open_tab("/trials/{id}")
    tab.click("Rule out Add walnuts")
    tab = interrupt(bo, tab, Interruption.all[each(0..4)])
    tab.click("Deal my two recipes")
    bo.send(Server.volunteering.leave(id, Seen.of(0)))
    expect bo.send(Server.trial_page.get(id)).content == :volunteering([chill, walnuts], [])
  })
}
