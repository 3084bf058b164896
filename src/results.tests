import calls { Seen }
import tasks
import test_tabs { BrowserTab, css }
import server/scenarios { TestClient, becomes_true, wait }
import ../share/rating { Rating }
import ./account { joined }
import ./cookies { brown_butter, chill, walnuts }
import ./helpers {
  bake, batches_of, closed_cookies, draft_next, first_rating, has_step_with, newcomers_bake, offer,
  open_cookies, rate_pair, results_of,
}
import ./main { play }
import ./running
import ./drafting

with scenarios

test "the writer, a cook and an onlooker all see each effect, and the most promising recipe"
    with test_tabs {
  play(() => {
    (ann, bo, id) = closed_cookies()
    for reader in [ann, bo, joined("ivy")] {
      tab = reader.open_tab("/trials/{id}")
      expect tab.texts(css("#turnout")) == ["5 of 6 cooks rated both batches."]
      expect tab.texts(css("td")) == [
        "Chill the dough", "", "+2.33", "3", "May have helped",
        "Brown the butter", "", "−0.50", "2", "May have hurt",
        "Add walnuts", "No cook completed a pair", "–", "0", "Untested",
      ]
      expect tab.attribute(css(".bar:not(.worse)"), "style")?.contains("50%") == true
      expect tab.attribute(css(".bar.worse"), "style")?.contains("10%") == true
      expect tab.is_visible("The usual recipe, with what came out ahead: “Chill the dough”.")
      expect tab.texts(css(".recipe mark")) == ["Rest the dough in the fridge for 24 hours."]
      expect tab.count(css(".recipe li")) == 11 and tab.has_text(css(".steps"), "Melt the butter")
    }
  })
}

test "at the deadline, a cook's screen turns into the results, though nothing was tested"
    with test_tabs {
  play(() => {
    (bo, id) = (joined("bo"), open_cookies(joined("ann"), Clock.now() + 1m))
    bake(bo, id, chill, changed: 9)
    tab = bo.open_tab("/trials/{id}")
    wait(1m)
    expect becomes_true(
      5s,
      () => tab.is_visible("Nothing was tested, so this is the usual recipe."),
    )
    expect tab.texts(css("td .badge")) == ["Untested", "Untested", "Untested"]
  })
}

// Each cook scores what's in the recipe that they were sent, on top of their own generosity.
test "the true effects are recovered, whichever other changes each pair shares" with test_tabs {
  play(() => {
    ann = joined("ann")
    id = open_cookies(ann)
    for number in 0..15 {
      cook = joined("cook{number}")
      offer(cook, id)
      for batch in batches_of(cook, id) {
        _ = cook.send(first_rating(id, batch.code, 2 + number % 5 + true_quality(batch.recipe)))
      }
    }

    ann.send(Server.running.close(id))
    results = results_of(ann, id)
    expect results.findings.map(finding => (finding.id, finding.effect)) == [
      (brown_butter, Effect { testers: 5, average: 3.00, verdict: :helped }),
      (chill, Effect { testers: 5, average: 0.00, verdict: :no_difference }),
      (walnuts, Effect { testers: 5, average: -1.00, verdict: :hurt }),
    ]
    expect results.best.changes == ["Brown the butter"] and true_quality(results.best.recipe) == 3
    expect ann.open_tab("/trials/{id}").texts(css("td .badge"))
      == ["Clearly helped", "No difference", "Clearly hurt"]
  })
}

fn true_quality(recipe: Recipe) -> Int {
  3 * recipe.steps.count(step => step.contains("amber"))
    - recipe.steps.count(step => step.contains("walnuts"))
}

test "five cooks who agree settle a change, and four and a tie don't" with test_tabs {
  play(() => {
    ann = joined("ann")
    id = open_cookies(ann)
    newcomers_bake(id, brown_butter, [6, 6, 6, 6, 5], name: "browner")
    newcomers_bake(id, chill, [6, 6, 6, 6, 6], name: "chiller")
    next = draft_next(ann, id)

    tab = ann.open_tab("/trials/{id}")
    expect tab.texts(css("td")) == [
      "Chill the dough", "", "+1.00", "5", "Clearly helped",
      "Brown the butter", "", "+0.80", "5", "May have helped",
      "Add walnuts", "No cook completed a pair", "–", "0", "Untested",
    ]
    expect tab.is_visible(
      "The usual recipe, with what came out ahead: “Brown the butter” and “Chill the dough”."
    )
    expect results_of(ann, id).best.recipe == Recipe(cookies.example(), [brown_butter, chill])
    expect ann.send(Server.drafting.plan_to_edit(next)).change_ids() == [brown_butter, walnuts]
  })
}

test "a rating that races the closing counts just if it was accepted" {
  play(() => {
    (ann, bo) = (joined("ann"), joined("bo"))
    id = open_cookies(ann)
    bake(bo, id, chill, usual: 5)
    code = (batches_of(bo, id).first_where(batch => batch.rating is none) else never).code
    replies = simulate(only: [], () => tasks.map_index(2, i => {
      if i == 0 {
        bo.post_call(first_rating(id, code, 7))
      } else {
        ann.post_call(Server.running.close(id))
      }
    }))

    expect results_of(bo, id).best.changes.is_empty() == (replies[0].status() != 200)
  })
}

test "each change has its wording, a dot for each tester, and notes with no names" with test_tabs {
  play(() => {
    (ann, _, id) = closed_cookies()
    tab = ann.open_tab("/trials/{id}")
    expect tab.texts(css("#change-2 .pile small")) == ["−3", "−2", "−1", "0", "+1", "+2", "+3"]
    expect dots(tab, chill) == [0, 0, 0, 0, 0, 2, 1]
    expect dots(tab, brown_butter) == [0, 1, 0, 0, 1, 0, 0]
    expect tab.texts(css(".remarks .badge")) == ["+3", "+2", "−2"]
    expect tab.texts(css(".remarks p"))
      == ["With it: Worth the wait", "With it: Thicker, with a toffee edge", "With it: A bit dry"]
    expect tab.has_text(css("#change-3"), "Fold in the walnuts.")
    expect not tab.received_text().contains("Half a pair")
      and not tab.received_text().contains(`"flo"`)
    expect not tab.is_visible("Your pair")
  })
}

fn dots(tab: BrowserTab, change_id: Int) -> List<Int> {
  List.filled_by(7, i => tab.count(css("#change-{change_id} .pile:nth-child({i + 1}) .dot")))
}

test "a cook finds out which of their batches had the change" with test_tabs {
  play(() => {
    (_, bo, id) = closed_cookies()
    tab = bo.open_tab("/trials/{id}")
    expect tab.is_visible("You were testing “Chill the dough”, and liked it better.")
    expect tab.texts(css("aside li strong")) == ["Without it: 2", "With it: 4"]
    expect not tab.has_text(css("aside"), "also had")
    tab.click("Read batch {tab.texts(css("aside .tape"))[1]}")
    expect tab.has_text(css("dialog"), "in the fridge")
  })
}

test "each cook is told how their own pair came out" with test_tabs {
  play(() => {
    (ann, bo, cy, di) = (joined("ann"), joined("bo"), joined("cy"), joined("di"))
    id = open_cookies(ann)
    bake(bo, id, chill, usual: 9, changed: 1)
    bake(cy, id, chill, usual: 5, changed: 5)
    bake(di, id, chill, usual: 5)
    ann.send(Server.running.close(id))
    for (cook, outcome) in [
      (bo, "liked it less"),
      (cy, "liked both the same"),
      (di, "wasn't counted"),
    ] {
      tab = cook.open_tab("/trials/{id}")
      expect tab.has_text(css("aside"), outcome)

      // The plot has grown to take Bo's -8.
      expect tab.count(css(".pile")) == 17 and dots(tab, chill)[0] == 1
    }
  })
}

test "a change that was only in both batches is named to the cook, and is untested" with test_tabs {
  play(() => {
    ann = joined("ann")
    id = open_cookies(ann)
    cook = cook_with_walnuts_in_both(id)
    (thin, thick) = (Rating { score: 9, note: "Thin" }, Rating { score: 9, note: "Thick" })
    rate_pair(cook, id, usual: thin, changed: thick, recipe => has_step_with("fridge", recipe))

    ann.send(Server.running.close(id))
    tab = cook.open_tab("/trials/{id}")
    expect tab.is_visible("Both batches also had “Add walnuts”.")
    expect tab.texts(css("#change-{walnuts} .badge")) == ["Untested"]
    expect tab.texts(css(".remarks p")) == ["With it: Thick", "Without it: Thin"]
  })
}

// About one in four of these volunteers is dealt such a pair.
fn cook_with_walnuts_in_both(id: Str) -> TestClient {
  for number in 0..80 {
    cook = joined("cook{number}")
    offer(cook, id, [brown_butter])
    if batches_of(cook, id).all(batch => batch.recipe.steps.has("Fold in the walnuts.")) {
      return cook
    }
  }

  panic("nobody was dealt walnuts in both batches")
}
