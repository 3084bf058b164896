// Follows what a cook ruled out, and what they tested, from one round of a trial into the next.
import calls { Edit, Seen }
import test_tabs { BrowserTab, css }
import server/scenarios { TestClient, kill, start }
import ./access { NoticePage }
import ./account { joined }
import ./cookies { brown_butter, chill, walnuts }
import ./drafting
import ./listings { Kitchen }
import ./helpers {
  bake, batches_of, batches_with, draft_next, edit_draft, finish_cookies, first_round_warning,
  last_warning, later_round_warning, make_walnuts_help, offer, open_cookies, open_draft, open_next,
  results_of, tested_word, when_ticks_are_kept,
}
import ./main { play }
import ./trial_page { TrialPage }
import ./volunteering

with scenarios

// Bo rules out walnuts, and Cy nothing. Returns Ann, Bo, Cy and the trial, which is still open.
fn bo_rules_out_walnuts() -> (TestClient, TestClient, TestClient, Text) {
  (ann, bo, cy) = (joined("ann"), joined("bo"), joined("cy"))
  id = open_cookies(ann)
  offer(bo, id, [walnuts])
  offer(cy, id)
  (ann, bo, cy, id)
}

test "a change that's tried again is ticked and locked for the cook who ruled it out"
    with test_tabs {
  play(() => {
    (ann, bo, cy, first) = bo_rules_out_walnuts()
    second = open_next(ann, first)
    expect cy.send(Server.trial_page.get(second)).content == :volunteering([], [])
    tab = bo.open_tab("/trials/{second}")
    expect tab.is_checked("Rule out Add walnuts") and tab.is_disabled("Rule out Add walnuts")
    expect not tab.is_checked("Rule out Chill the dough")

    // Walnuts are now the change that most needs a cook.
    bake(cy, second, chill)
    bake(joined("di"), second, brown_butter)
    if each(false, true) { tab.click("Deal my two recipes") } else { offer(bo, second) }
    expect batches_with("walnuts", bo, second) == 0
  })
}

test "a tick outlasts handing back, a skipped round, a new name and a restart" with test_tabs {
  play(() => {
    (ann, bo, _, first) = bo_rules_out_walnuts()
    bo.send(Server.volunteering.leave(first, Seen.of(0)))
    third = draft_next(ann, open_next(ann, first))
    edit_draft(ann, third, plan => { plan.changes[2].name = "Nuts" })
    open_draft(ann, third)
    expect bo.send(Server.trial_page.get(third)).content == :volunteering([walnuts], [])

    kill()
    start([])
    tab = bo.open_tab("/trials/{third}")
    expect tab.is_checked("Rule out Nuts") and tab.is_disabled("Rule out Nuts")
  })
}

test "a cook can't volunteer once a change that they ruled out is in the usual recipe"
    with test_tabs {
  play(() => {
    (ann, bo, cy, first) = bo_rules_out_walnuts()
    make_walnuts_help(first)
    second = draft_next(ann, first)
    edit_draft(ann, second, plan => { plan.introduction = cookies.example().introduction })
    open_draft(ann, second)

    expect offer(bo, second) fails e
      and e.kind is :forbidden
      and e.message.contains("“Add walnuts”")
    expect ann.send(Server.trial_page.get(second)).notice.cooks == 0
    tab = bo.open_tab("/trials/{second}")
    expect tab.is_visible("You can't cook in this round")
    expect tab.texts(css("#adopted li")) == ["Add walnuts"]
    expect not tab.is_visible("Deal my two recipes")

    expect not cy.open_tab("/trials/{second}").received_text().contains("walnuts")
    offer(cy, second)
    expect batches_with("walnuts", cy, second) == 2
  })
}

test "an adopted change keeps its cook out of each later round, but not out of a fresh trial" {
  play(() => {
    (ann, bo, _, first) = bo_rules_out_walnuts()
    make_walnuts_help(first)
    second = open_next(ann, first)
    third = open_next(ann, second)
    expect offer(bo, third) fails e and e.kind is :forbidden and e.message.contains("“Add walnuts”")
    expect results_of(bo, second) == results_of(ann, second)

    fresh = open_cookies(ann)
    expect bo.send(Server.trial_page.get(fresh)).content == :volunteering([], [])
    offer(bo, fresh)
  })
}

test "a change that the writer adds is a new one, even with the name and place of an old one"
    with test_tabs {
  play(() => {
    (ann, bo, _, first) = bo_rules_out_walnuts()
    second = draft_next(ann, first)
    editor = ann.open_tab("/trials/{second}/edit")
    editor.click("Remove change 3")
    editor.click("Remove it")
    editor.click("Add a change")
    name = each("Add sea salt", "Add walnuts")
    editor.type("Change 3", name)
    editor.click("Add step")
    editor.type("Change for step 6", name)
    editor.type("Changed wording of step 6", "Sprinkle with sea salt.")
    editor.click("Save the draft")
    open_draft(ann, second)

    expect bo.send(Server.trial_page.get(second)).content == :volunteering([], [])
    offer(bo, second, [brown_butter, chill])
    expect batches_with("sea salt", bo, second) == 1
  })
}

test "a cook who rules out the rest is dealt nothing, and those ticks aren't kept" with test_tabs {
  play(() => {
    (ann, bo, _, first) = bo_rules_out_walnuts()
    second = open_next(ann, first)
    expect offer(bo, second, [brown_butter, chill]) fails e and e.kind is :invalid

    tab = bo.open_tab("/trials/{second}")
    the_rest = ["Rule out Brown the butter", "Rule out Chill the dough"]
    for box in the_rest { tab.click(box) }
    tab.click("Deal my two recipes")
    expect tab.is_visible(
      "You've ruled out every change, so there's nothing for you to test. Your new ticks weren't kept."
    )
    expect bo.send(Server.trial_page.get(second)).content == :volunteering([walnuts], [])

    for box in the_rest { tab.click(box) }
    tab.click("Deal my two recipes")
    expect batches_with("walnuts", bo, second) == 0
  })
}

test "a cook whose every box is locked is told that there's nothing to test" with test_tabs {
  play(() => {
    (ann, bo, _, first) = bo_rules_out_walnuts()
    second = draft_next(ann, first)
    edit_draft(ann, second, plan => { plan.changes = plan.changes[2..] })
    open_draft(ann, second)
    tab = bo.open_tab("/trials/{second}")
    expect tab.is_visible("There's nothing left for you to test")
    expect not tab.is_visible("Deal my two recipes")
    expect offer(bo, second) fails e
      and e.message
        == "You've ruled out every change, so there's nothing for you to test. Your new ticks weren't kept."
    expect ann.send(Server.trial_page.get(second)).notice.cooks == 0
  })
}

// two_worlds can't try this, since it needs a secret that leaves a trace for its owner.
test "nobody else can tell that a cook was refused" {
  play(() => {
    (ann, bo, cy, first) = bo_rules_out_walnuts()
    make_walnuts_help(first)
    second = open_next(ann, first)
    if each(false, true) { offer(cy, second) }
    before = [sent_about(second, ann), sent_about(second, cy)]
    expect offer(bo, second) fails e and e.kind is :forbidden
    expect [sent_about(second, ann), sent_about(second, cy)] == before
  })
}

fn sent_about(id: Str, reader: TestClient) -> (TrialPage, Kitchen, NoticePage) {
  (
    reader.send(Server.trial_page.get(id)),
    reader.send(Server.listings.kitchen()),
    reader.send(Server.listings.open_trials("")),
  )
}

test "an unsent tick is kept beside a locked one" with test_tabs {
  play(() => {
    (ann, bo, _, first) = bo_rules_out_walnuts()
    tab = bo.open_tab("/trials/{open_next(ann, first)}")
    tab.click("Rule out Chill the dough")
    tab.reload()
    expect tab.is_checked("Rule out Chill the dough") and tab.is_checked("Rule out Add walnuts")
  })
}

test "a trial with earlier rounds has its number beside its title" with test_tabs {
  play(() => {
    (ann, bo, _, first) = bo_rules_out_walnuts()
    second = open_next(ann, first)
    third = open_next(ann, second)
    _ = ann.send(Server.drafting.start_next_round(first))
    offer(bo, third)

    expect bo.open_tab("/trials/{first}").count(css(".round")) == 0
    expect bo.open_tab("/trials/{third}").texts(css("h1 + .round")) == ["Round 3"]
    expect bo.open_tab("/open").texts(css("h3 + .round")) == ["Round 3"]
    expect bo.open_tab("/results").texts(css("h3 + .round")) == ["Round 2"]
    expect bo.open_tab("/").texts(css("h3 + .round")) == ["Round 3"]
    expect ann.open_tab("/").texts(css("h3 + .round")) == ["Round 2", "Round 3", "Round 2"]
  })
}

test "a cook tests a different change in each round, until nothing is left" with test_tabs {
  play(() => {
    (ann, bo, cy) = (joined("ann"), joined("bo"), joined("cy"))
    var id = open_cookies(ann), tested = List<Text>()
    for round in 0..3 {
      tab = bo.open_tab("/trials/{id}")
      expect tab.count(css(".tested")) == round
      tab.click("Deal my two recipes")
      tested.push(finish_cookies(bo, id))
      id = open_next(ann, id)
    }

    expect tested.sorted() == ["amber", "fridge", "walnuts"]
    tab = bo.open_tab("/trials/{id}")
    expect tab.count(css(".tested")) == 3 and not tab.is_visible("Deal my two recipes")
    expect tab.is_visible("There's nothing left for you to test")
    expect offer(bo, id) fails e
      and e.message
        == "You've already tested or ruled out every change, so there's nothing for you to test. Your new ticks weren't kept."

    newcomer = cy.open_tab("/trials/{id}")
    expect newcomer.count(css(".tested")) == 0
    newcomer.click("Deal my two recipes")
    expect batches_of(cy, id).size == 2
  })
}

test "a cook may rule out what they've tested, and that and their ticks may leave nothing"
    with test_tabs {
  play(() => {
    (ann, bo) = (joined("ann"), joined("bo"))
    first = open_cookies(ann)
    bake(joined("cy"), first, brown_butter)
    offer(bo, first, [walnuts])
    expect finish_cookies(bo, first) == "fridge"

    second = open_next(ann, first)
    tab = bo.open_tab("/trials/{second}")
    expect tab.count(css(".tested")) == 1
    expect tab.has_text(css(".change:nth-of-type({chill})"), "You've already tested this")
    expect offer(bo, second, [brown_butter]) fails e and e.kind is :invalid
    tab.click("Rule out Chill the dough")
    tab.click("Deal my two recipes")
    expect batches_with("fridge", bo, second) == 0 and finish_cookies(bo, second) == "amber"

    third = open_next(ann, second)
    expect bo.send(Server.trial_page.get(third)).content
      == :volunteering([chill, walnuts], [brown_butter, chill])
    expect bo.open_tab("/trials/{third}").is_visible("There's nothing left for you to test")
  })
}

test "a cook is told when ticks are kept, and that a refused offer's weren't" with test_tabs {
  play(() => {
    (bo, id) = (joined("bo"), open_cookies(joined("ann")))
    tab = bo.open_tab("/trials/{id}")
    expect tab.has_text(css("form"), when_ticks_are_kept)
    expect last_warning(tab) == first_round_warning
    expect not tab.screen().contains("ruled out before") and not tab.screen().contains("later one")

    for change in cookies.example().changes { tab.click("Rule out {change.name}") }
    tab.click("Deal my two recipes")
    expect tab.is_visible(
      "You've ruled out every change, so there's nothing for you to test. Your new ticks weren't kept."
    )

    tab.click("Rule out Brown the butter")
    tab.click("Deal my two recipes")
    expect tested_word(bo, id) == "amber"
  })
}

test "every cook in a later round is warned of what the writer may have made usual by hand"
    with test_tabs {
  play(() => {
    (ann, bo) = (joined("ann"), joined("bo"))
    first = open_cookies(ann)
    offer(bo, first, [walnuts])
    second = draft_next(ann, first)
    editor = ann.open_tab("/trials/{second}/edit")
    editor.click("Remove change 3")
    editor.click("Remove it")
    editor.click("Add ingredient")
    editor.type("Wording of ingredient 7", "60 g walnuts, chopped")
    editor.click("Save the draft")
    open_draft(ann, second)

    for cook in [bo, joined("cy")] {
      tab = cook.open_tab("/trials/{second}")
      expect last_warning(tab) == later_round_warning
      tab.click("Deal my two recipes")
      expect batches_of(cook, second)
          .count(batch => batch.recipe.ingredients.has("60 g walnuts, chopped"))
        == 2
    }
  })
}
