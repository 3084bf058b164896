import calls { Seen }
import tasks
import test_tabs { css }
import server/scenarios { TestClient, becomes_true }
import ../share/closing { Loss }
import ./account { joined }
import ./cookies { brown_butter, chill, walnuts }
import ./helpers { bake, offer, open_cookies, open_next, progress_of, tested_word }
import ./main { play }
import ./running
import ./trial_page
import ./volunteering

with scenarios

test "the writer sees who has rated, and what closing now would lose" with test_tabs {
  play(() => {
    ann = joined("ann")
    id = open_cookies(ann)
    tab = ann.open_tab("/trials/{id}")
    expect tab.texts(css(".stats dd")) == ["0", "0", "0"] and tab.is_visible("Back to draft")

    bake(joined("bo"), id, brown_butter, usual: 5, changed: 7)
    bake(joined("cy"), id, brown_butter, usual: 5)
    bake(joined("di"), id, chill)
    leaver = joined("ed")
    bake(leaver, id, walnuts, usual: 5, changed: 7)
    leaver.send(Server.volunteering.leave(id, Seen.of(2)))

    expect becomes_true(5s, () => tab.texts(css(".stats dd")) == ["3", "2", "1"])
    expect tab.texts(css("td"))
      == ["Brown the butter", "2", "1", "Chill the dough", "1", "0", "Add walnuts", "0", "0"]
    expect tab.texts(css("#cooks li > div")) == ["di", "cy", "bo"]
    expect tab.texts(css("#cooks .status"))
      == ["Nothing rated yet", "One batch rated", "Both rated"]
    expect not tab.is_visible("Back to draft")
    tab.click("Close the trial")
    expect tab.has_text(
      css("dialog"),
      "2 cooks haven't finished. This would leave “Chill the dough” and “Add walnuts” untested.",
    )
  })
}

test "a writer isn't held to a warning that went out of date while she read it" with test_tabs {
  play(() => {
    (ann, bo) = (joined("ann"), joined("bo"))
    id = open_cookies(ann)
    for (cook, change) in [(bo, walnuts), (joined("cy"), chill), (joined("di"), brown_butter)] {
      bake(cook, id, change, usual: 5, changed: 7)
    }

    tab = ann.open_tab("/trials/{id}")
    tab.click("Close the trial")
    expect not tab.has_text(css("dialog"), "untested")
    bo.send(Server.volunteering.leave(id, Seen.of(2)))
    tab.click("Close and show results")
    expect ann.send(Server.trial_page.get(id)).notice.stage is :open(_, _)

    tab.click("Close the trial")
    expect tab.has_text(css("dialog"), "This would leave “Add walnuts” untested.")
    tab.click("Close and show results")
    expect tab.is_visible("What the cooks found")
  })
}

test "closing is stopped by a cook who has just joined, and not by one who has just finished" {
  play(() => {
    ann = joined("ann")
    id = open_cookies(ann)
    bake(joined("bo"), id, chill, usual: 5, changed: 7)
    bake(joined("cy"), id, chill, usual: 5)
    untested: List<Int> = [brown_butter, chill, walnuts]
    expect ann.send(Server.running.close(id, accepted: Loss { unfinished: 0, untested })) fails e
      and e.message.contains("still open")
    ann.send(Server.running.close(id, accepted: Loss { unfinished: each(1, 2), untested }))
  })
}

// Cy would have been dealt a change with no cook, unless he'd ruled it out. NOTES.md says so, and
// he's warned before he ticks anything.
test "the writer's counts can give away what a cook ruled out" with test_tabs {
  play(() => {
    (ann, cy) = (joined("ann"), joined("cy"))
    id = open_cookies(ann)
    offer(joined("bo"), id, [chill, walnuts])
    expect cy.open_tab("/trials/{id}").has_text(css("aside"), "may give away what you ruled out")
    offer(cy, id, [chill, walnuts])
    expect progress_of(ann, id).changes.map(change => change.dealt) == [2, 0, 0]
  })
}

test "six cooks who volunteer at once are spread evenly, and a double press deals one pair" {
  play(() => {
    ann = joined("ann")
    id = open_cookies(ann)
    cooks = ["bo", "cy", "di", "ed", "flo", "gus"].map(name => joined(name))
    call = Server.volunteering.volunteer(id, Seen.of(cookies.example().changes), [])
    replies = simulate(only: [], () => tasks.map_index(7, i => cooks[i % 6].post_call(call)))
    expect replies.count(reply => reply.status() == 200) == 6
    expect progress_of(ann, id).changes.map(change => change.dealt) == [2, 2, 2]
  })
}

// Round one ends with two completed pairs for browning and one for chilling. Nobody finishes with
// walnuts. Returns round two, which is open.
fn round_bringing_three_pairs(ann: TestClient) -> Text {
  first = open_cookies(ann)
  for (name, change) in [("hal", brown_butter), ("ivy", brown_butter), ("jo", chill)] {
    bake(joined(name), first, change, usual: 5, changed: 7)
  }

  bake(joined("kim"), first, walnuts, usual: 5)
  open_next(ann, first)
}

test "volunteers go where this round's cooks and the brought pairs are fewest" with test_tabs {
  play(() => {
    ann = joined("ann")
    id = round_bringing_three_pairs(ann)
    cooks = ["bo", "cy", "di"].map(name => joined(name))
    for cook in cooks { offer(cook, id) }
    tested = cooks.map(cook => tested_word(cook, id))
    expect tested[0] == "walnuts" and tested[1..].sorted() == ["fridge", "walnuts"]

    tab = ann.open_tab("/trials/{id}")
    expect tab.texts(css("th")) == ["Change", "Brought", "Dealt", "Completed"]
    expect tab.texts(css("td")) == [
      "Brown the butter", "2", "0", "0",
      "Chill the dough", "1", "1", "0",
      "Add walnuts", "0", "2", "0",
    ]
    tab.click("Close the trial")
    expect tab.has_text(css("dialog"), "This would leave “Add walnuts” untested.")
    tab.click("Close and show results")
    expect tab.is_visible("What the cooks found")
  })
}

test "neither a brought pair nor a completed one is lost by closing, and half of one is"
    with test_tabs {
  play(() => {
    ann = joined("ann")
    first = open_cookies(ann)
    bake(joined("bo"), first, brown_butter, usual: 5, changed: 7)
    second = open_next(ann, first)
    bake(joined("cy"), second, chill, usual: 5, changed: 7)
    bake(joined("di"), second, walnuts, usual: 5)

    tab = ann.open_tab("/trials/{second}")
    expect tab.texts(css(".stats dt")) == ["Cooks", "Still baking", "Finished"]
    expect tab.texts(css(".stats dd")) == ["2", "1", "1"]
    tab.click("Close the trial")
    expect tab.is_visible(
      "1 cook hasn't finished. This would leave “Add walnuts” untested. A closed trial can't be reopened."
    )
    tab.click("Close and show results")
    expect tab.is_visible("1 of 2 cooks rated both batches.")
    expect tab.is_visible("These results also count 1 pair from earlier rounds.")
  })
}

test "six cooks who volunteer at once even out the pairs that were brought" {
  play(() => {
    ann = joined("ann")
    id = round_bringing_three_pairs(ann)
    cooks = ["bo", "cy", "di", "ed", "flo", "gus"].map(name => joined(name))
    call = Server.volunteering.volunteer(id, Seen.of(cookies.example().changes), [])
    _ = simulate(only: [], () => tasks.map_index(6, i => cooks[i].post_call(call)))
    expect progress_of(ann, id).changes.map(change => change.dealt) == [1, 2, 3]
  })
}
