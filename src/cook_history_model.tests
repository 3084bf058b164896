// Plays generated families of rounds on the real server, beside a plain model. Each change adds a
// spice of its own. The model knows a change only by that spice, as a cook with an allergy would.
// Wherever a tick wouldn't protect that cook, the form or the refusal has to have told them so.
import calls { Seen }
import test_tabs { css }
import server/scenarios { TestClient }
import ../share/plan { Change, ChangeName, Line, Plan, Wording }
import ../share/rating { Rating }
import ./account { joined }
import ./drafting
import ./helpers {
  batches_with, edit_draft, first_round_warning, has_step_with, last_warning, later_round_warning,
  offer, open_draft, rate_pair, when_ticks_are_kept,
}
import ./main { play }
import ./running
import ./trial_page
import ./volunteering

with scenarios
with test_tabs

// Every round has three changes, whose ids are their places. So a new change takes the id and the
// name of one that was adopted, dropped or removed.
type Place = Int where 0 <= it <= 2
type Places = List<Place> where it.size <= 3

type Outcome = unclear | helps(Place) | hurts(Place)
type Visit = skips | cooks(Places) | hands_back(Places)

// `back` says which round it's started from, counting from the newest. `is_made_usual` says that
// the writer puts the spice of the change that she replaces into the usual recipe by hand.
data Step {
  back: Place,
  renamed: Place?,
  replaced: Place?,
  is_made_usual: Bool,
  bo: Visit,
  cy: Visit,
  outcome: Outcome,
}

type Story = List<Step> where it.size <= 4

data Spice { word: Text, name: Text }

// `avoided` has what each cook has ruled out, in this round and its earlier ones.
data Round {
  id: Text,
  is_first: Bool = true,
  tried: List<Spice> = [],
  adopted: List<Spice> = [],
  made_usual: List<Text> = [],
  avoided: List<List<Text>> = [[], []],
}

test "no cook gets what they ruled out in an earlier round, or is kept from anything else" (
  first: Step,
  second: Step,
  rest: Story,
) {
  set_time_limit(5m)
  tell([first, second] + rest)
}

const quiet = Step {
  back: 0,
  renamed: none,
  replaced: none,
  is_made_usual: false,
  bo: :skips,
  cy: :skips,
  outcome: :unclear,
}

test "a tick doesn't reach a round that was started from the same one" {
  tell([
    quiet,
    Step { ..quiet, bo: :cooks([1]), outcome: each(:unclear, :helps(1)) },
    Step { ..quiet, back: 1, bo: :cooks([0, 2]) },
    Step { ..quiet, back: 1, bo: :cooks([0, 2]) },
  ])
}

test "a tick doesn't pass to a new change with the same id, even once that's adopted" {
  tell([
    Step { ..quiet, bo: :cooks([1]), outcome: each(:unclear, :hurts(1)) },
    Step { ..quiet, replaced: 1, outcome: each(:unclear, :helps(1)) },
    Step { ..quiet, bo: :cooks([0, 2]) },
  ])
}

test "changes that are adopted while a cook is away are all named" {
  tell([
    Step { ..quiet, bo: :hands_back([0]) },
    Step { ..quiet, bo: :cooks([1]), cy: :cooks([1]) },
    Step { ..quiet, renamed: 0, outcome: :helps(0) },
    Step { ..quiet, cy: :cooks([]), outcome: :helps(1) },
    Step { ..quiet, bo: :cooks([]), cy: :cooks([]) },
  ])
}

test "a cook is warned of a spice that's made usual by hand, however many rounds later" {
  tell([
    Step { ..quiet, bo: :cooks([1]), cy: :cooks([0, 1, 2]) },
    Step { ..quiet, replaced: 1, is_made_usual: true, bo: each(:skips, :cooks([])) },
    Step { ..quiet, bo: :cooks([]), cy: :cooks([]) },
  ])
}

fn tell(story: [Step]) {
  play(() => {
    (ann, cooks) = (joined("ann"), [joined("bo"), joined("cy")])
    var rounds = List<Round>()
    for number, step in story {
      var round = if number == 0 {
        Round { id: ann.send(Server.drafting.start("Buns", "dough", "")) }
      } else {
        last = rounds[number - 1 - step.back % number]
        Round { ..last, id: ann.send(Server.drafting.start_next_round(last.id)), is_first: false }
      }

      round.write(ann, step, number)
      open_draft(ann, round.id)
      for who, visit in [step.bo, step.cy] { round.receive(cooks[who], who, visit) }
      round.decide(step.outcome, number)
      ann.send(Server.running.close(round.id))
      rounds.push(round)
    }
  })
}

fn Round.write(edit self, writer: TestClient, step: Step, number: Int) {
  if step.replaced is some(place) {
    if step.is_made_usual and @tried.get(place) is some(spice) { @made_usual.push(spice.word) }
    edit_draft(writer, @id, plan => {
      plan.changes = plan.changes.filter(change => change.id != place)
    })
  }

  kept = writer.send(Server.drafting.plan_to_edit(@id)).change_ids()
  @tried = List.filled_by(3, place => if kept.has(place) {
    copy @tried[place]
  } else {
    Spice { word: "spice {number}-{place}", name: "Change {place}" }
  })

  if step.renamed is some(place) { @tried[place].name = "Renamed in round {number}" }

  // She rewords every line in every round.
  edit_draft(writer, @id, plan => {
    plan = Plan { title: plan.title, ingredients: plan.ingredients }
    usual = "Knead in: {(@adopted.map(spice => spice.word) + @made_usual).join(", ")}."
    plan.steps.push(Line { id: 10, usual: Wording.of(usual) else never })
    for place, spice in @tried {
      plan.changes.push(Change { id: place, name: ChangeName.of(spice.name) else never })
      changed = Wording.of("Add {number + 1} g of {spice.word}.") else never
      plan.steps.push(Line { id: 11 + place, usual: "", change_id: place, changed })
    }
  })
}

fn Round.receive(edit self, cook: TestClient, who: Int, visit: Visit) {
  in_every_recipe = @adopted.filter(spice => @avoided[who].has(spice.word))
  locked = [0, 1, 2].filter(place => @avoided[who].has(@tried[place].word))
  content = cook.send(Server.trial_page.get(@id)).content
  if in_every_recipe.is_empty() {
    expect content is :volunteering(shown, []) and shown.sorted() == locked
  } else {
    expect content is :barred(names)
      and names.sorted() == in_every_recipe.map(it => it.name).sorted()
  }

  :cooks(ticks) | :hands_back(ticks) = visit else return
  if not in_every_recipe.is_empty() {
    expect offer(cook, @id, ticks) fails e
      and e.kind is :forbidden
      and in_every_recipe.all(spice => e.message.contains(spice.name))
  } else if Set.of(locked + ticks).size == 3 {
    expect offer(cook, @id, ticks) fails e
      and e.message.ends_with("nothing for you to test. Your new ticks weren't kept.")
  } else {
    @read_form(cook)
    offer(cook, @id, ticks)
    for place in ticks { @avoided[who].push(@tried[place].word) }
    for word in @avoided[who] {
      expect batches_with(word, cook, @id) == if @made_usual.has(word) { 2 } else { 0 }
    }

    if visit is :hands_back(_) { cook.send(Server.volunteering.leave(@id, Seen.of(0))) }
  }
}

// The form promises just what `avoided` keeps, and owns up to `made_usual`. It's the same for
// everyone, since the app can't tell whom a line of the usual recipe would harm.
fn Round.read_form(self, cook: TestClient) {
  tab = cook.open_tab("/trials/{@id}")
  expect tab.texts(css("form hgroup p")) == [
    "Tick a change to rule it out, and it won't be in either of your recipes. {when_ticks_are_kept}",
  ]
  expect last_warning(tab) == if @is_first { first_round_warning } else { later_round_warning }
  tab.close()
}

// Five newcomers agree about one change.
fn Round.decide(edit self, outcome: Outcome, number: Int) {
  :helps(place) | :hurts(place) = outcome else return
  spice = @tried[place]
  (worse, better) = (Rating { score: 5 }, Rating { score: 7 })
  (usual, changed) = if outcome is :helps(_) { (worse, better) } else { (better, worse) }
  for count in 0..5 {
    cook = joined("cook{number}-{count}")
    offer(cook, @id, [0, 1, 2].filter(other => other != place))
    rate_pair(cook, @id, usual, changed, recipe => has_step_with(spice.word, recipe))
  }

  if outcome is :helps(_) { @adopted.push(spice) }
}
