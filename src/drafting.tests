import test_tabs { css }
import server/scenarios { wait }
import ./account { joined, signed_in }
import ./helpers { batches_of, offer, open_cookies, open_draft }
import ./main { play }
import ./trial_page
import ./listings
import ./running

with scenarios

test "a pasted recipe becomes a draft, which says what it still needs" with test_tabs {
  play(() => {
    tab = joined("ann").open_tab("/")
    tab.click("New trial")
    tab.type("Title", "Toast")
    tab.type("Ingredients", "- bread\n- butter")
    tab.type("Steps", "Stir.\n".repeat(41))
    tab.click("Start the draft")
    expect tab.is_visible("Keep the list to 40 lines.")

    tab.type("Steps", "1. Toast it.\n\n2. Butter it.")
    tab.click("Start the draft")
    tab.click("My kitchen")
    tab.click("Toast")
    expect tab.texts(css(".ingredients li")) == ["bread", "butter"]
    expect tab.texts(css(".steps li")) == ["Toast it.", "Butter it."]
    expect tab.texts(css(".alert")) == ["Add at least one change to try."]
  })
}

test "a pasted line may have 800 characters after its marker, and no more" {
  play(() => {
    ann = joined("ann")
    expect ann.send(Server.drafting.start("Toast", "bread", "• {"é".repeat(801)}")) fails e
      and e.message == "Keep each line to 800 characters."
    expect ann.send(Server.listings.kitchen()).writing.is_empty()

    id = ann.send(Server.drafting.start("Toast", "bread", "• {"é".repeat(800)}"))
    expect ann.send(Server.drafting.plan_to_edit(id)).steps.map(step => step.usual)
      == ["é".repeat(800)]
  })
}

test "a writer previews the example with a change, and then deletes it" with test_tabs {
  play(() => {
    tab = joined("ann").open_tab("/new")
    tab.click("Try the cookie example")
    expect tab.count(css(".alert")) == 0 and not tab.is_visible("Fold in the walnuts.")
    tab.click("Add walnuts")
    expect tab.is_visible("60 g walnuts, chopped") and tab.is_visible("Fold in the walnuts.")

    tab.click("Delete")
    tab.click("Delete it")
    expect tab.address() == "/" and tab.count(css("#writing li")) == 0
  })
}

test "nobody else can see, edit or delete a draft, not even an admin" {
  play(() => {
    id = joined("ann").send(Server.drafting.start_from_example())
    for other in [joined("bo"), signed_in("admin")] {
      expect other.send(Server.trial_page.get(id)) fails e and e.kind is :not_found
      expect other.send(Server.drafting.delete(id, Seen.of(cookies.example()))) fails e
        and e.kind is :not_found
      expect other.send(Server.drafting.plan_to_edit(id)) fails e and e.kind is :not_found
      expect other.send(Server.drafting.retried_changes(id)) fails e and e.kind is :not_found
      renaming = Edit.of(cookies.example(), Plan { title: "Mine" })
      expect other.send(Server.drafting.save(id, renaming)) fails e and e.kind is :not_found
      expect other.send(Server.listings.kitchen()).writing.is_empty()
    }
  })
}

test "a writer adds a change, rewords a step for it, and moves and removes lines" with test_tabs {
  play(() => {
    ann = joined("ann")
    id = ann.send(Server.drafting.start("Toast", "bread\nsalt", "Eat it.\nToast it."))
    tab = ann.open_tab("/trials/{id}/edit")
    tab.click("Add a change")
    tab.click("Save the draft")
    expect tab.is_visible("Name the change in up to 60 characters.")

    tab.type("Change 1", "Fry it")
    tab.type("Change for step 2", "Fry it")
    expect tab.value("Changed wording of step 2") == "Toast it."
    tab.type("Changed wording of step 2", "Fry it in butter.")
    tab.drag(css(".step-lines li:last-child .sortable-handle"), css(".step-lines li:first-child"))
    tab.click("Remove ingredient 2")
    tab.click("Save the draft")
    expect tab.texts(css(".recipe li")) == ["bread", "Toast it.", "Eat it."]
    tab.click("Fry it")
    expect tab.texts(css(".recipe li")) == ["bread", "Fry it in butter.", "Eat it."]
  })
}

test "the editor offers to add a change only while there are fewer than six" with test_tabs {
  play(() => {
    ann = joined("ann")
    tab = ann.open_tab("/trials/{ann.send(Server.drafting.start_from_example())}/edit")
    for _ in 0..2 { tab.click("Add a change") }
    expect tab.is_visible("Remove change 5") and tab.is_visible("Add a change")
    tab.click("Add a change")
    expect tab.is_visible("Remove change 6") and not tab.is_visible("Add a change")
    tab.click("Remove change 6")
    expect tab.is_visible("Add a change")
  })
}

test "the editor offers to add a line only to a list that has fewer than 40" with test_tabs {
  play(() => {
    ann = joined("ann")
    id = ann.send(Server.drafting.start("Toast", "bread", "Stir.\n".repeat(40)))
    tab = ann.open_tab("/trials/{id}/edit")
    expect tab.is_visible("Add ingredient") and not tab.is_visible("Add step")
    tab.click("Remove step 40")
    expect tab.is_visible("Add step")
  })
}

test "a new line with no usual wording is only in the changed recipe" with test_tabs {
  play(() => {
    ann = joined("ann")
    tab = ann.open_tab("/trials/{ann.send(Server.drafting.start_from_example())}/edit")
    tab.click("Add ingredient")
    tab.type("Change for ingredient 8", "Brown the butter")
    tab.type("Changed wording of ingredient 8", "1 tbsp milk")
    tab.click("Save the draft")
    expect tab.count(css(".ingredients li")) == 6
    tab.click("Brown the butter")
    expect tab.texts(css(".ingredients li"))[6..] == ["1 tbsp milk"]
  })
}

test "a line that a change leaves out stays out, whatever is picked in its list" with test_tabs {
  play(() => {
    (ann, bo) = (joined("ann"), joined("bo"))
    id = ann.send(Server.drafting.start_from_example())
    tab = ann.open_tab("/trials/{id}/edit")
    tab.type("Change for ingredient 6", "Add walnuts")
    expect tab.value("Changed wording of ingredient 6") == "140 g dark chocolate, chopped"
    tab.type("Changed wording of ingredient 6", "")
    if each(true, false) {
      tab.click("Save the draft")
      tab.click("Edit the draft")
    }

    for choice in ["Chill the dough", "Never changes", "Add walnuts"] {
      tab.type("Change for ingredient 6", choice)
    }

    expect tab.value("Changed wording of ingredient 6") == ""
    tab.click("Save the draft")
    open_draft(ann, id)
    offer(bo, id, [cookies.brown_butter, cookies.chill])
    expect batches_of(bo, id).map(batch => batch.recipe.ingredients[5..].join("; ")).sorted()
      == ["140 g dark chocolate, chopped", "60 g walnuts, chopped"]
  })
}

test "a blanked wording outlasts the arrow keys, and its line being moved" with test_tabs {
  play(() => {
    ann = joined("ann")
    tab = ann.open_tab("/trials/{ann.send(Server.drafting.start_from_example())}/edit")
    tab.press_in("Change for ingredient 6", "down")
    expect tab.value("Changed wording of ingredient 6") == "140 g dark chocolate, chopped"
    tab.type("Changed wording of ingredient 6", "")
    tab.press_in("Change for ingredient 6", "up")
    tab.drag("Move ingredient 6", css(".ingredient-lines li:nth-child(2)"))
    tab.click("Remove ingredient 1")
    tab.press_in("Change for ingredient 1", "down")
    expect tab.value("Wording of ingredient 1") == "140 g dark chocolate, chopped"
    expect tab.value("Changed wording of ingredient 1") == ""
  })
}

test "removing a change takes its wordings, and the lines that it added" with test_tabs {
  play(() => {
    ann = joined("ann")
    id = ann.send(Server.drafting.start_from_example())
    tab = ann.open_tab("/trials/{id}/edit")
    tab.click("Remove change 3")
    tab.click("Remove change 1")
    tab.click("Save the draft")
    plan = ann.send(Server.drafting.plan_to_edit(id))
    expect plan.change_ids() == [cookies.chill] and plan.ingredients.size == 6
    expect plan.steps.map(step => step.change_id) == [none, none, none, cookies.chill, none]
  })
}

test "an edit from a screen that's behind doesn't overwrite a newer one" {
  play(() => {
    ann = joined("ann")
    id = ann.send(Server.drafting.start_from_example())
    _ = ann.send(Server.drafting.save(id, Edit.of(cookies.example(), Plan { title: "Laptop" })))
    expect ann.send(Server.drafting.save(id, Edit.of(cookies.example(), Plan {
      title: "Phone",
    }))) fails _

    expect ann.send(Server.drafting.plan_to_edit(id)).title == "Laptop"
  })
}

test "a writer with 100 trials can still run them, and deleting or closing one makes room" {
  play(() => {
    ann = joined("ann")
    ids = List.filled_by(100, _ => open_cookies(ann))
    starting = each(Server.drafting.start("Toast", "", ""), Server.drafting.start_from_example())
    expect ann.send(starting) fails e and e.message.starts_with("You can have 100 trials")
    _ = joined("bo").send(starting)

    ann.send(Server.running.return_to_draft(ids[0]))
    ann.send(Server.drafting.delete(ids[0], Seen.of(cookies.example())))
    _ = ann.send(starting)

    ann.send(Server.running.close(ids[1]))
    wait(24h - 1m)
    expect ann.send(starting) fails e and e.kind is :invalid
    wait(1m)
    _ = ann.send(starting)
    expect ann.send(Server.listings.kitchen()).writing.size == 101
  })
}
