// Follows a change's pairs from one round of a trial into the next.
import calls { Edit, Seen }
import test_tabs { BrowserTab, css }
import server/backend
import server/private_rows { Private }
import server/saved_state
import server/scenarios { TestClient, kill, start }
import ../share/plan { Line, Plan }
import ../share/rating { Note, Rating, Score }
import ../share/recipe { Recipe }
import ./account { joined }
import ./cookies { brown_butter, chill, walnuts }
import ./dealing { Pair }
import ./drafting
import ./evidence { Effect }
import ./helpers {
  bake, batches_of, closed_cookies, draft_next, edit_draft, first_rating, offer, open_another,
  open_cookies, open_draft, open_next, open_plan, rate_pair, results_of,
}
import ./main { play }
import ./results { Results }
import ./state { Entry, SavedRating, State }
import ./trial { Stage, Trial }
import ./volunteering
import ./running

with scenarios

// The cookie example, with chilling as its only change.
fn chilled_cookies() -> Plan {
  plan = cookies.example()
  Plan {
    ..plan,
    changes: [plan.changes[1]],
    ingredients: plan.ingredients[..6],
    steps: plan.steps.filter(step => not step.usual.is_empty()).map(step => {
      if step.change_id == chill { copy step } else { Line { id: step.id, usual: step.usual } }
    }),
  }
}

const chilling_step = 3

// The cook scores the chilled batch that many points above the other.
fn give(cook: TestClient, id: Str, points: Int, note: Note = "") {
  offer(cook, id)
  usual = if points < 0 { 8 } else { 2 }
  rate_pair(
    cook,
    id,
    usual: Rating { score: usual },
    changed: Rating { score: usual + points, note },
    has_change: recipe => recipe.steps[chilling_step].contains("fridge"),
  )
}

// Bo, Cy and Di give +2, +1 and +2. Returns Ann, Bo and the trial, which is still open.
fn three_like_chilling() -> (TestClient, TestClient, Text) {
  (ann, bo) = (joined("ann"), joined("bo"))
  id = open_plan(ann, chilled_cookies())
  for (cook, points) in [(bo, 2), (joined("cy"), 1), (joined("di"), 2)] { give(cook, id, points) }
  (ann, bo, id)
}

// Three new cooks give +1, +2 and +1. Returns the id of that round, which has closed.
fn three_more_like_chilling(ann: TestClient, first: Str) -> Text {
  id = open_next(ann, first)
  for (name, points) in [("ed", 1), ("flo", 2), ("gus", 1)] { give(joined(name), id, points) }
  ann.send(Server.running.close(id))
  id
}

// Chilling's average, testers and verdict.
fn figures(tab: BrowserTab) -> List<Text> { tab.texts(css(".effects td"))[2..] }

fn shares(tab: BrowserTab) -> List<Text> { tab.texts(css(".rounds li")) }

test "two rounds of three cooks settle a change" with test_tabs {
  play(() => {
    (ann, bo, first) = three_like_chilling()
    second = three_more_like_chilling(ann, first)
    tab = bo.open_tab("/trials/{second}")
    expect figures(tab) == ["+1.50", "6", "Clearly helped"] and tab.count(css(".dot")) == 6
    expect tab.texts(css("#turnout")) == ["3 of 3 cooks rated both batches."]
    expect tab.texts(css("#brought")) == ["These results also count 3 pairs from earlier rounds."]
    expect shares(tab) == ["Round 1: 3 testers, average +1.67", "Round 2: 3 testers, average +1.33"]

    tab.click(css(".rounds a", text: "Round 1"))
    expect tab.address() == "/trials/{first}" and shares(tab).is_empty()
    expect figures(tab) == ["+1.67", "3", "May have helped"] and tab.count(css("#brought")) == 0

    third = ann.send(Server.drafting.start_next_round(second))
    plan = ann.send(Server.drafting.plan_to_edit(third))
    expect plan.changes.is_empty() and Recipe(plan, []) == Recipe(chilled_cookies(), [chill])
  })
}

test "two rounds that were started from the same one don't count each other's pairs"
    with test_tabs {
  play(() => {
    (ann, _, first) = three_like_chilling()
    second = three_more_like_chilling(ann, first)
    before = [results_of(ann, first), results_of(ann, second)]

    (other, half) = (open_another(ann, first), joined("ivy"))
    give(joined("hal"), other, -3)
    offer(half, other)
    _ = half.send(first_rating(other, batches_of(half, other)[0].code, 9))
    ann.send(Server.running.close(other))

    tab = ann.open_tab("/trials/{other}")
    expect figures(tab) == ["+0.50", "4", "May have helped"]
    expect tab.is_visible("The usual recipe, with what came out ahead: “Chill the dough”.")
    expect tab.texts(css("#turnout")) == ["1 of 2 cooks rated both batches."]
    expect [results_of(ann, first), results_of(ann, second)] == before
  })
}

test "pairs outlast a round with no cooks, and a restart" with test_tabs {
  play(() => {
    (ann, _, first) = three_like_chilling()
    second = open_next(ann, first)
    tab = ann.open_tab("/trials/{second}")
    tab.click("Close the trial")
    expect not tab.has_text(css("dialog"), "untested")
    tab.click("Close and show results")
    expect figures(tab) == ["+1.67", "3", "May have helped"]
    expect tab.is_visible("The usual recipe, with what came out ahead: “Chill the dough”.")
    expect shares(tab) == ["Round 1: 3 testers, average +1.67"]

    kill()
    start([])
    third = open_another(ann, second)
    give(joined("ed"), third, -5)
    ann.send(Server.running.close(third))
    tab.visit("/trials/{third}")
    expect tab.is_visible("Round 3") and figures(tab) == ["0.00", "4", "No difference"]
    expect shares(tab) == ["Round 1: 3 testers, average +1.67", "Round 3: 1 tester, average −5.00"]
    expect tab.is_visible("No change came out ahead, so this is the usual recipe.")
  })
}

fn chill_for(time: Str, edit plan: Plan) {
  plan.steps[chilling_step].changed = "Rest the dough in the fridge for {time}."
}

test "a reworded change starts from nothing, and later rounds don't get its pairs back" {
  play(() => {
    (ann, bo, first) = three_like_chilling()
    second = draft_next(ann, first)
    edit_draft(ann, second, plan => chill_for("48 hours", edit plan))
    open_draft(ann, second)
    give(bo, second, -1)

    third = draft_next(ann, second)
    expect results_of(ann, second).findings[0].effect
      == Effect { testers: 1, average: -1.00, verdict: :doubtful }
    time = each("24 hours", "48 hours")
    edit_draft(ann, third, plan => chill_for(time, edit plan))
    open_draft(ann, third)
    ann.send(Server.running.close(third))
    expect results_of(ann, third).findings[0].differences
      == if time == "48 hours" { [-1] } else { [] }
  })
}

const brings_three = "Brings 3 pairs from earlier rounds."
const brings_none = "Brings no pairs from earlier rounds."

const lost_three =
  "Your rewording has lost its 3 pairs from earlier rounds, until you put the wording back."

fn brought(editor: BrowserTab) -> List<Text> { editor.texts(css(".brought")) }

test "the editor follows whether a change brings its pairs, as she types and once it's saved"
    with test_tabs {
  play(() => {
    (ann, bo, first) = three_like_chilling()
    second = draft_next(ann, first)
    editor = ann.open_tab("/trials/{second}/edit")
    expect brought(editor) == [brings_three]
    editor.type("Change 1", "Rest it overnight")
    editor.type("Changed wording of step 4", "Rest the dough in the  fridge for 24 hours.")
    editor.type("Wording of ingredient 4", "180 g bread flour")
    expect brought(editor) == [brings_three]

    editor.type("Changed wording of step 4", "Rest the dough in the fridge for 48 hours.")
    expect brought(editor) == [lost_three]
    expect editor.is_visible("Rewording loses the earlier pairs of “Rest it overnight”.")
    editor.click("Save the draft")
    editor.click("Edit the draft")
    expect brought(editor) == [lost_three]

    editor.type("Changed wording of step 4", "Rest the dough in the fridge for 24  hours.")
    expect brought(editor) == [brings_three] and not editor.screen().contains("loses")
    editor.click("Save the draft")
    editor.click("Open the trial")
    expect editor.texts(css("td")) == ["Rest it overnight", "3", "0", "0"]
    expect offer(bo, second) fails e and e.message.contains("already tested")
  })
}

test "the editor counts each change's own lines and pairs, from every round" with test_tabs {
  play(() => {
    (ann, _, first) = closed_cookies()
    second = open_another(ann, first)
    for name in ["jo", "kim", "lee"] { bake(joined(name), second, walnuts, usual: 5, changed: 4) }
    bake(joined("max"), second, brown_butter, usual: 5, changed: 5)
    editor = ann.open_tab("/trials/{draft_next(ann, second)}/edit")
    expect brought(editor) == [brings_three, brings_three, brings_three]

    editor.type("Wording of ingredient 1", "")
    editor.click("Remove ingredient 7")
    editor.click("Add a change")
    expect brought(editor) == [brings_three, brings_three, lost_three, brings_none]

    fresh = ann.send(Server.drafting.start_from_example())
    expect brought(ann.open_tab("/trials/{fresh}/edit")).is_empty()
  })
}

test "the writer is warned before she removes a change that's being tried again" with test_tabs {
  play(() => {
    ann = joined("ann")
    editor = ann.open_tab("/trials/{draft_next(ann, open_cookies(ann))}/edit")
    editor.click("Remove change 2")
    expect editor.has_text(css("dialog"), "Remove “Chill the dough”?")
    expect editor.has_text(css("dialog"), "any ticks that ruled it out, are forgotten, even if")
    editor.click(css("dialog button", text: "Cancel"))
    expect editor.value("Change 2") == "Chill the dough"

    editor.click("Remove change 2")
    editor.click("Remove it")
    expect editor.value("Change 2") == "Add walnuts" and brought(editor).size == 2

    // A change that she has only just added has nothing to forget.
    editor.click("Add a change")
    editor.click("Remove change 3")
    expect editor.count(css("dialog")) == 0 and brought(editor).size == 2
  })
}

test "only a completed pair carries, and its note says which round it's from" with test_tabs {
  play(() => {
    (ann, bo, cy, di) = (joined("ann"), joined("bo"), joined("cy"), joined("di"))
    first = open_plan(ann, chilled_cookies())
    give(bo, first, 2, "Thicker")
    offer(cy, first)
    _ = cy.send(first_rating(first, batches_of(cy, first)[0].code, 9, "Half a pair"))
    give(di, first, 3, "Handed back")
    di.send(Server.volunteering.leave(first, Seen.of(2)))

    second = open_next(ann, first)
    expect offer(bo, second) fails e and e.message.contains("already tested")
    give(cy, second, 1, "Chewy")
    offer(di, second)
    ann.send(Server.running.close(second))

    tab = joined("ed").open_tab("/trials/{second}")
    expect figures(tab) == ["+1.50", "2", "May have helped"]
    expect tab.texts(css(".remarks p")) == ["With it: Thicker", "With it: Chewy"]
    expect tab.texts(css(".remarks small")) == ["From round 1"]
    expect tab.has_text(css(".remarks li:first-child"), "From round 1")
    for secret in ["Half a pair", "Handed back", `"bo"`] {
      expect not tab.received_text().contains(secret)
    }
  })
}

// As the app saved it before pairs carried. Bo gave +2 in round one, and Ann has started round two.
fn old_rounds(second_stage: Stage) -> State {
  var db = State {}
  first = Trial { writer_id: "ann", plan: chilled_cookies(), stage: :closed(Moment.epoch()) }
  origin = Origin { trial_id: "one", retried: [chill], adopted: [] }
  db.trials.put("two", Trial { ..first, stage: second_stage, origin })
  db.trials.put("one", first)
  save_bos_pair(edit db, "one", changed: 7)
  db
}

fn save_bos_pair(edit db: State, id: Str, changed: Score) {
  pair = Pair { ruled_out: [], tested: chill, shared: [], usual_code: 111, changed_code: 222 }
  db.entries.put((id, "bo"), Private("bo", Entry { pair, used_codes: pair.codes() }))
  db.ratings.put((id, "bo", 111), Private("bo", SavedRating { score: 5, note: "" }))
  db.ratings.put((id, "bo", 222), Private("bo", SavedRating { score: changed, note: "" }))
}

fn bo_volunteers(edit db: State, id: Text) {
  var tx = saved_state.fake_tx("bo", Moment.epoch())
  bo = backend.fake_user("bo")
  sent = volunteering.volunteer(bo, id, Seen.of(chilled_cookies().changes), [])
  sent.value.save(bo, edit db, edit tx)
}

test "a round that was saved before pairs carried brings none, and passes on its own" {
  var db = old_rounds(:closed(Moment.epoch())), tx = saved_state.fake_tx("ann", Moment.epoch())
  save_bos_pair(edit db, "two", changed: 6)
  ann = backend.fake_user("ann")
  just_one = Effect { testers: 1, average: 1.00, verdict: :promising }
  expect Results(db, ann, "two").findings[0].effect == just_one

  third = drafting.start_next_round(ann, edit db, edit tx, "two")
  running.open(ann, edit db, edit tx, third, Seen.of(chilled_cookies()), none)
  expect bo_volunteers(edit db, third) fails calls.CallError(e)
    and e.message.contains("already tested")
  running.close(ann, edit db, edit tx, third)
  finding = Results(db, ann, third).findings[0]
  expect finding.effect == just_one and finding.shares.map(share => share.round) == [2]
}

test "a draft that was started before pairs carried brings none, even once it's saved again" {
  var db = old_rounds(:draft), tx = saved_state.fake_tx("ann", Moment.epoch())
  (ann, plan) = (backend.fake_user("ann"), Plan { ..chilled_cookies(), title: "Cookies" })
  _ = drafting.save(ann, edit db, "two", Edit.of(chilled_cookies(), plan))
  expect drafting.retried_changes(ann, db, "two")?.map(it => it.pairs) == [0]
  running.open(ann, edit db, edit tx, "two", Seen.of(plan), none)
  bo_volunteers(edit db, "two")
  running.close(ann, edit db, edit tx, "two")
  expect Results(db, ann, "two").findings[0].effect.verdict is :untested
}
