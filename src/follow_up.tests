import calls { Seen }
import test_tabs { css }
import server/scenarios
import ../share/plan { Change }
import ../share/rating { Rating, Score }
import ../share/recipe { Recipe, toast }
import ./account { joined }
import ./cookies
import ./drafting
import ./helpers {
  closed_cookies, draft_next, make_walnuts_help, newcomers_bake, offer, open_cookies, open_draft,
  open_next, open_plan, results_of,
}
import ./main { play }
import ./readiness
import ./running
import ./trial_page

fn tastings_of(change_id: Int, cooks: Size, changed_score: Score) -> List<Tasting> {
  List.filled(cooks, Tasting {
    change_id,
    usual: Rating { score: 5 },
    changed: Rating { score: changed_score },
  })
}

test "clear results are settled, and the others are tried again" {
  next = next_round(toast(), tastings_of(1, 5, 3) + tastings_of(2, 5, 7) + tastings_of(3, 2, 9))
  expect next.change_ids() == [3] and readiness.problems(next).is_empty()
  expect Recipe(next, []) == Recipe(toast(), [2]) and Recipe(next, [3]) == Recipe(toast(), [2, 3])
}

test "a settled change's lines are gone if it leaves them out" {
  next = next_round(toast(), tastings_of(2, 5, 3) + tastings_of(3, 5, 7))
  expect next.change_ids() == [1]
  expect next.ingredients == [toast().ingredients[0]] and next.steps == [toast().steps[0]]
}

test "a change that helped stays a change if the introduction has no room for its warning" {
  announcement = "\nNow part of every recipe: Jam (Has strawberries)"
  roomy = Plan { ..toast(), introduction: "é".repeat(1_000 - announcement.size) }
  next = next_round(roomy, tastings_of(2, 5, 7))
  expect next.introduction == "{roomy.introduction}{announcement}" and next.change_ids() == [1, 3]

  full = Plan { ..roomy, introduction: "{roomy.introduction}é" }
  expect next_round(full, tastings_of(2, 5, 7)) == full
}

type Length = Int where 0 <= it <= 1_000

// Before volunteering, a cook is shown only the introduction and the changes.
test "cooks are told of each of the last round's changes that they could be dealt" (
  scores: (Score, Score, Score),
  length: Length,
) {
  last = Plan { ..toast(), introduction: "é".repeat(length) }
  tastings = tastings_of(1, 5, scores.0) + tastings_of(2, 5, scores.1) + tastings_of(3, 5, scores.2)
  next = next_round(last, tastings)
  expect next.introduction.starts_with(last.introduction)

  usual = Recipe(next, []).ingredients
  is_in_usual = [usual.has("rye bread"), usual.has("jam"), not usual.has("salt")]
  for i, change in last.changes {
    is_told = next.introduction.contains(change.name) and next.introduction.contains(change.warning)
    expect is_told == is_in_usual[i]
  }
}

test "only its writer can draft another round, and only after closing" with scenarios, test_tabs {
  play(() => {
    (ann, bo) = (joined("ann"), joined("bo"))
    id = open_cookies(ann)
    expect ann.send(Server.drafting.start_next_round(id)) fails e
      and e.message == "The results are sealed until closing."
    ann.send(Server.running.close(id))
    expect bo.send(Server.drafting.start_next_round(id)) fails e and e.kind is :forbidden
    expect not bo.open_tab("/trials/{id}").is_visible("Draft another round")

    tab = ann.open_tab("/trials/{id}")
    tab.click("Draft another round")
    expect tab.value("Change 3") == "Add walnuts"
    tab.click("My kitchen")
    expect tab.texts(css("#writing .status")) == ["Draft", "Results are in"]
  })
}

test "another round starts with no cooks, keeps the pairs, and leaves the last one as it was"
    with scenarios {
  play(() => {
    (ann, _, id) = closed_cookies()
    last = results_of(ann, id)
    next = ann.send(Server.drafting.start_next_round(id))
    expect ann.send(Server.drafting.plan_to_edit(next)) == cookies.example()
    open_draft(ann, next)
    ann.send(Server.running.close(next))
    expect results_of(ann, next).findings.map(finding => finding.effect.testers) == [3, 2, 0]
    expect results_of(ann, next).finishers == 0
    expect results_of(ann, id) == last
  })
}

test "the introduction warns of adopted walnuts, both a newcomer and a cook whom they keep out"
    with scenarios, test_tabs {
  play(() => {
    (ann, bo) = (joined("ann"), joined("bo"))
    id = open_cookies(ann)
    offer(bo, id, [cookies.walnuts])
    make_walnuts_help(id)
    next = draft_next(ann, id)
    plan = ann.send(Server.drafting.plan_to_edit(next))
    expect Recipe(plan, []).steps.has("Fold in the walnuts.")

    open_draft(ann, next)
    for (cook, may_volunteer) in [(joined("cy"), true), (bo, false)] {
      tab = cook.open_tab("/trials/{next}")
      expect tab.has_text(css(".introduction"), "Contains tree nuts")
      expect tab.is_visible("Deal my two recipes") == may_volunteer
    }
  })
}

test "two changes that are adopted together are both announced, and both named in a refusal"
    with scenarios {
  play(() => {
    (ann, bo) = (joined("ann"), joined("bo"))
    id = open_cookies(ann)
    offer(bo, id, [cookies.chill, cookies.walnuts])
    newcomers_bake(id, cookies.chill, [7, 7, 7, 7, 7], name: "chiller")
    make_walnuts_help(id)
    next = open_next(ann, id)
    expect bo.send(Server.trial_page.get(next)).notice.introduction.lines() == [
      cookies.example().introduction,
      "Now part of every recipe: Chill the dough (Needs a night in the fridge)",
      "Now part of every recipe: Add walnuts (Contains tree nuts)",
    ]
    expect offer(bo, next) fails e
      and e.message
        == "You can't cook in this round. Every recipe now has “Chill the dough” and “Add walnuts”, which you ruled out."
  })
}

test "a right-to-left name needs room in the introduction for its two invisible marks"
    with scenarios {
  play(() => {
    length = each(965, 966)
    var plan = Plan { ..cookies.example(), introduction: "é".repeat(length) }
    plan.changes[2] = Change { id: cookies.walnuts, name: "אגוזים" }
    ann = joined("ann")
    id = open_plan(ann, plan)
    make_walnuts_help(id)
    next = ann.send(Server.drafting.plan_to_edit(draft_next(ann, id)))
    if length == 965 {
      expect not next.has_change(cookies.walnuts) and next.introduction.char_count() == 1_000
      expect next.introduction
        == "{plan.introduction}\nNow part of every recipe: \u{2068}אגוזים\u{2069}"
      expect Recipe(next, []) == Recipe(plan, [cookies.walnuts])
    } else {
      expect next == plan
    }
  })
}

test "a writer can't fill the server with copies of a closed trial" with scenarios {
  play(() => {
    mal = joined("mal")
    id = open_cookies(mal)
    mal.send(Server.running.close(id))
    for _ in 0..99 { _ = mal.send(Server.drafting.start_next_round(id)) }
    expect mal.send(Server.drafting.start_next_round(id)) fails e and e.kind is :invalid
  })
}
