// These tests break each rule in `State.rules` on purpose. The mutations never do, so nothing else
// would notice if a rule were weakened or removed.
import ../share/recipe { toast }
import ./trial { Origin, Stage }

const now = Moment.epoch() + 24h

// Ann has written a trial at each stage, whose id is its stage. Bo is cooking in all but the
// draft, and has ruled out change 2. Di has rated one batch of the open one, and Ed has left it.
// One more, "ignored", is overdue and has had no cooks.
fn sample_state() -> State {
  var sample = State {}
  sample.trials.insert("draft", trial_by("ann", :draft))
  sample.trials.insert("open", trial_by("ann", :open(Moment.epoch(), now + 1ms)))
  sample.trials.insert("overdue", trial_by("ann", :open(Moment.epoch(), now)))
  sample.trials.insert("closed", trial_by("ann", :closed(now)))
  sample.trials.insert("ignored", trial_by("ann", :open(Moment.epoch(), now)))
  for id in ["open", "overdue", "closed"] { enter(edit sample, id, "bo", [2]) }
  enter(edit sample, "open", "di", [])
  rate(edit sample, "open", "di", 111)
  left = Entry { pair: pair_without([]), used_codes: [], has_left: true }
  sample.entries.put(("open", "ed"), Private("ed", left))
  sample
}

fn rate(edit db: State, id: Str, cook_id: Str, code: Code) {
  db.ratings.put((id, cook_id, code), Private(cook_id, SavedRating { score: 5, note: "" }))
}

fn enter(edit db: State, id: Str, cook_id: Str, ruled_out: [Int]) {
  hold(edit db, id, cook_id, pair_without(ruled_out))
}

fn pair_without(ruled_out: [Int]) -> Pair {
  Pair { ruled_out, tested: 1, shared: [], usual_code: 111, changed_code: 222 }
}

fn hold(edit db: State, id: Str, cook_id: Str, pair: Pair) {
  db.entries.put((id, cook_id), Private(cook_id, Entry { pair, used_codes: pair.codes() }))
}

fn trial_by(writer_id: Str, stage: Stage) -> Trial { Trial { writer_id, plan: toast(), stage } }

fn is_allowed(user_id: Str, role: Int = 0, make_edit: fn(edit State)) -> Bool {
  is_allowed_in(sample_state(), user_id, role, make_edit)
}

fn is_allowed_in(before: State, user_id: Str, role: Int = 0, make_edit: fn(edit State)) -> Bool {
  var after = copy before, tx = saved_state.fake_tx(user_id, now, role)
  make_edit(edit after)
  saved_state.run_rules(before, after, edit tx)
  tx.broken_rule is none
}

test "only staff can set someone else's name" {
  expect is_allowed("ann", db => db.names.put("ann", "Ann"))
  expect not is_allowed("bo", db => db.names.put("ann", "Ann"))
  expect is_allowed("bo", Role.staff.rank(), db => db.names.put("ann", "Ann"))
}

test "a writer can't add a trial beyond her limit" {
  // Ann already has five.
  expect is_allowed("ann", db => add_drafts(edit db, "ann", 95))
  expect not is_allowed("ann", db => add_drafts(edit db, "ann", 96))
  expect is_allowed("bo", db => add_drafts(edit db, "bo", 100))
}

fn add_drafts(edit db: State, writer_id: Str, count: Int) {
  for number in 0..count { db.trials.insert("new{number}", trial_by(writer_id, :draft)) }
}

test "only its writer can change a trial" {
  expect is_allowed("ann", db => db.trials.remove("draft"))
  expect not is_allowed("bo", each(0, Role.admin.rank()), db => db.trials.remove("draft"))
  expect not is_allowed(each("ann", "bo"), db => db.trials.put("draft", trial_by("bo", :draft)))
  expect not is_allowed("bo", db => db.trials.put("new", trial_by("ann", :draft)))
}

test "a job can close a trial at its deadline, but no sooner, and can change nothing else" {
  closed = trial_by("ann", :closed(now))
  expect is_allowed("", db => db.trials.put("overdue", closed))
  expect not is_allowed("", db => db.trials.put("open", closed))
  expect not is_allowed("", db => db.trials.put("overdue", Trial { ..closed, writer_id: "bo" }))
  expect not is_allowed("", db => db.trials.put("overdue", trial_by("ann", :open(now, none))))

  // With no cooks, no other rule fixes the wording.
  var reworded = copy closed
  reworded.plan.title = "Burnt toast"
  expect is_allowed("", db => db.trials.put("ignored", closed))
  expect not is_allowed("", db => db.trials.put("ignored", reworded))
}

test "a closed trial never changes" {
  expect not is_allowed("ann", db => db.trials.remove("closed"))
  expect not is_allowed("ann", db => db.trials.put("closed", trial_by("ann", :open(now, none))))
}

test "a recipe is fixed once someone has volunteered" {
  var reworded = trial_by("ann", :open(now, none))
  expect is_allowed("ann", db => db.trials.put("open", reworded))
  reworded.plan.steps[0].usual = "Burn it."
  expect not is_allowed("ann", db => db.trials.put("open", reworded))
  draft = Trial { ..trial_by("ann", :draft), draft_deadline: now + 1ms }
  expect not is_allowed("ann", db => db.trials.put("open", draft))
  expect not is_allowed("ann", db => db.trials.remove("open"))
}

test "going back to a draft loses nothing that the writer entered" {
  before = with_next_round(trial_by("ann", :open(now, now + 1h)))
  var draft = Trial { ..trial_by("ann", :draft), draft_deadline: now + 1h }
  expect is_allowed_in(before, "ann", db => db.trials.put("next", draft))
  forgetful = Trial { ..draft, draft_deadline: each(none, some(now + 2h)) }
  expect not is_allowed_in(
    each(copy before, with_next_round(draft)),
    "ann",
    db => db.trials.put("next", forgetful),
  )
  expect not is_allowed("ann", db => db.trials.put("new", draft))
  draft.plan.title = "Burnt toast"
  expect not is_allowed_in(before, "ann", db => db.trials.put("next", draft))
}

test "a job can't close a draft whose deadline has passed" {
  draft = Trial { ..trial_by("ann", :draft), draft_deadline: now - 1h }
  closed = Trial { ..draft, stage: :closed(now) }
  expect not is_allowed_in(with_next_round(draft), "", db => db.trials.put("next", closed))
}

test "only a finished draft opens" {
  var trial = trial_by("ann", each(:open(now, none), :closed(now)))
  id = each("draft", "new")
  expect is_allowed("ann", db => db.trials.put(id, trial))
  trial.plan.ingredients[0].changed = "white bread"
  expect not is_allowed("ann", db => db.trials.put(id, trial))
  expect is_allowed("ann", db => db.trials.put(id, Trial { ..trial, stage: :draft }))
}

fn retrying(ids: [Int]) -> Origin { Origin { trial_id: "closed", retried: ids, adopted: [] } }

fn with_next_round(trial: Trial) -> State {
  var sample = sample_state()
  sample.trials.insert("next", trial)
  sample
}

test "a round is only started from a closed one" {
  trial_id = each("closed", "draft", "open", "overdue", "gone", "next")
  next = Trial { ..trial_by("ann", :draft), origin: Origin { ..retrying([]), trial_id } }
  expect is_allowed("ann", db => db.trials.put("next", next)) == (trial_id == "closed")
}

test "a round's origin loses the changes that are removed, and nothing else" {
  origin = Origin { ..retrying([1, 2]), adopted: [toast().changes[2]] }
  var next = Trial { ..trial_by("ann", :draft), origin }
  before = with_next_round(next)
  next.plan.changes = toast().changes[1..]
  narrowed = Origin { ..origin, retried: [2] }
  next.origin = narrowed
  expect is_allowed_in(before, "ann", db => db.trials.put("next", next))

  next.origin = each(
    none,
    some(origin),
    some(Origin { ..narrowed, retried: [] }),
    some(Origin { ..narrowed, retried: [2, 3] }),
    some(Origin { ..narrowed, adopted: [] }),
    some(Origin { ..narrowed, trial_id: "open" }),
  )
  expect not is_allowed_in(before, "ann", db => db.trials.put("next", next))
}

fn continuing(ids: List<Int>) -> Origin { Origin { ..retrying([1, 2]), continued: ids } }

test "a pair counts only for the wordings that it tested" {
  var next = Trial { ..trial_by("ann", :draft), origin: continuing([1, 2]) }
  before = each(sample_state(), with_next_round(next))
  expect is_allowed_in(before, "ann", db => db.trials.put("next", next))

  next.plan.ingredients[0].changed = "brioche"
  expect not is_allowed_in(before, "ann", db => db.trials.put("next", next))
  next.origin = continuing([2])
  expect is_allowed_in(before, "ann", db => db.trials.put("next", next))

  // Change 3 reads the same, but isn't the one that was tested.
  next.origin = continuing([2, 3])
  expect not is_allowed_in(before, "ann", db => db.trials.put("next", next))
}

test "a round that was started before pairs carried never brings any" {
  next = Trial { ..trial_by("ann", :draft), origin: retrying([1, 2]) }
  continued = Trial { ..next, origin: continuing([1, 2]) }
  expect not is_allowed_in(with_next_round(next), "ann", db => db.trials.put("next", continued))
}

test "what a round brings is fixed once someone has volunteered" {
  next = Trial { ..trial_by("ann", :open(now, none)), origin: continuing([2]) }
  continued = Trial { ..next, origin: continuing([1, 2]) }
  var before = with_next_round(next)
  expect is_allowed_in(before, "ann", db => db.trials.put("next", continued))
  enter(edit before, "next", "cy", [])
  expect not is_allowed_in(before, "ann", db => db.trials.put("next", continued))
}

test "only the writer of an open round invites cooks, and only those of the round before" {
  stage = each(Stage.open(now, none), :open(Moment.epoch(), now), :draft, :closed(now))
  before = with_next_round(Trial { ..trial_by("ann", stage), origin: retrying([]) })
  expect is_allowed_in(before, "ann", db => db.invited_to.put("closed", "next"))
    == (stage is :open(_, none))
  for other in ["bo", ""] {
    expect not is_allowed_in(before, other, db => db.invited_to.put("closed", "next"))
  }

  for (last_id, id) in [("closed", "open"), ("closed", "gone"), ("overdue", "next")] {
    expect not is_allowed_in(before, "ann", db => db.invited_to.put(last_id, id))
  }
}

test "a closed round's cooks stay invited" {
  var before = with_next_round(Trial { ..trial_by("ann", :open(now, none)), origin: retrying([]) })
  before.invited_to.put("closed", "gone")
  expect not is_allowed_in(before, "ann", db => db.invited_to.put("closed", "next"))
  expect not is_allowed_in(before, "ann", db => db.invited_to.remove("closed"))
}

test "only its cook can change a pair, while someone else's trial is open" {
  expect is_allowed("cy", db => enter(edit db, "open", "cy", []))
  expect not is_allowed(each("ann", "cy"), db => enter(edit db, "open", "bo", [2, 3]))
  expect not is_allowed("ann", db => enter(edit db, "open", "ann", []))
  expect not is_allowed(
    "cy",
    db => enter(edit db, each("draft", "overdue", "closed", "gone"), "cy", []),
  )
}

test "a change that's ruled out stays ruled out" {
  expect is_allowed("bo", db => enter(edit db, "open", "bo", [2, 3]))
  expect not is_allowed("bo", db => enter(edit db, "open", "bo", [3]))
}

test "a cook never gets what they ruled out in an earlier round" {
  next = trial_by("ann", :open(now, none))
  retried = with_next_round(Trial { ..next, origin: retrying([1, 2]) })
  expect is_allowed_in(retried, "bo", db => enter(edit db, "next", "bo", [2]))
  expect not is_allowed_in(retried, "bo", db => enter(edit db, "next", "bo", [3]))

  origin = Origin { ..retrying([1]), adopted: [toast().changes[1]] }
  adopted = with_next_round(Trial { ..next, origin })
  expect is_allowed_in(adopted, "cy", db => enter(edit db, "next", "cy", []))
  expect not is_allowed_in(adopted, "bo", db => enter(edit db, "next", "bo", [2]))
}

test "no cook counts twice for a change" {
  (is_continued, is_complete) = (each(false, true), each(false, true))
  origin = continuing(if is_continued { [1, 2] } else { [2] })
  var before = with_next_round(Trial { ..trial_by("ann", :open(now, none)), origin })
  rate(edit before, "closed", "bo", 111)
  if is_complete { rate(edit before, "closed", "bo", 222) }
  expect is_allowed_in(before, "bo", db => enter(edit db, "next", "bo", [2]))
    != (is_continued and is_complete)

  other = Pair { ..pair_without([2]), tested: 3, shared: [1] }
  expect is_allowed_in(before, "bo", db => hold(edit db, "next", "bo", other))
}

test "a cook keeps their pair until they rule out part of it" {
  held = pair_without([2])
  other = each(
    Pair { ..held, tested: 3 },
    Pair { ..held, shared: [3] },
    Pair { ..held, usual_code: 333 },
    Pair { ..held, changed_code: 333, ruled_out: [2, 3] },
  )
  expect not is_allowed("bo", db => hold(edit db, "open", "bo", other))
  expect is_allowed("bo", db => hold(edit db, "open", "bo", Pair {
    ..held,
    ruled_out: [2, 1],
    tested: 3,
  }))
}

test "a pair has only its own trial's changes" {
  pair = each(Pair { ..pair_without([]), tested: 4 }, Pair { ..pair_without([]), shared: [2, 4] })
  expect not is_allowed("cy", db => hold(edit db, "open", "cy", pair))
}

test "only its cook can change a rating, while the trial is open" {
  expect is_allowed("bo", db => rate(edit db, "open", "bo", 222))
  expect not is_allowed("bo", db => rate(edit db, each("overdue", "closed"), "bo", 222))
  expect not is_allowed("di", db => rate(edit db, "open", "bo", 222))
  expect not is_allowed(each("ann", "bo"), db => db.ratings.remove(("open", "di", 111)))
}

test "a rating belongs to the recipe that was rated" {
  expect not is_allowed("bo", db => rate(edit db, "open", "bo", 333))
  expect not is_allowed("cy", db => rate(edit db, "open", "cy", 111))
  expect not is_allowed("di", db => enter(edit db, "open", "di", [3]))
  expect not is_allowed("ed", db => rate(edit db, "open", "ed", 111))
}

test "a cook can't save a pair or a rating for someone else to read" {
  entry = Private("ann", Entry { pair: pair_without([]), used_codes: [] })
  rating = Private("ann", SavedRating { score: 5, note: "" })
  expect not is_allowed("cy", db => db.entries.put(("open", "cy"), entry))
  expect not is_allowed("bo", db => db.ratings.put(("open", "bo", 111), rating))
}
