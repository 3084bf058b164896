// A draft can be saved half finished. This says what has to be mended before cooks can be dealt it.
import unicode
import ../share/direction { quoted }
import ../share/plan { Change, Line, Plan }
import ../share/recipe { as_read }
import ../share/wordings { appearance }

// Each problem is a sentence for the writer. With none, the trial can open.
pub fn problems(plan: Plan) -> List<Text> {
  claim if result.is_empty() { is_fit_to_deal(plan) }

  prepared = Prepared(plan)
  var found = List<Text>()
  if plan.changes.is_empty() { found.push("Add at least one change to try.") }
  if has_twins(plan.changes) { found.push("Give each change a name of its own.") }
  if not is_always_complete(plan, prepared) {
    found.push("Every version of the recipe needs at least one ingredient and one step.")
  }

  for change in plan.changes {
    if not always_makes_a_difference(plan, prepared, change.id) {
      found.push(
        "Reword an ingredient or a step for {quoted(change.name)}, so that it makes a difference."
      )
    }
  }

  found
}

fn has_twins(changes: [Change]) -> Bool {
  names = Set.of(changes.map(change => unicode.name_key(appearance(change.name))))
  ids = Set.of(changes.map(change => change.id))
  names.size < changes.size or ids.size < changes.size
}

fn is_always_complete(plan: Plan, prepared: Prepared) -> Bool {
  proved require prepared.is_of(plan)
  claim if result { never_empty(plan) }

  ids = plan.change_ids()
  mixes = all_mixes(ids)
  is_complete = mixes.all(mix => {
    not pick(prepared.ingredients, mix).is_empty() and not pick(prepared.steps, mix).is_empty()
  })

  if not is_complete { return false }
  prove every mix: List<Int> {
    if is_mix_of(plan, mix) { has_lines(plan, mix) }
  } by {
    recipe.order_of_mix_is_ignored(plan, mix, ids.filter(id => mix.has(id)))
  }

  true
}

// It isn't enough that a wording differs, since one line may add what the next one removes.
fn always_makes_a_difference(plan: Plan, prepared: Prepared, change_id: Int) -> Bool {
  proved require prepared.is_of(plan)
  claim if result { always_shows(plan, change_id) }

  others = plan.change_ids().filter(id => id != change_id)
  mixes = all_mixes(others)
  differs = mixes.all(mix => {
    pick(prepared.ingredients, mix) != pick(prepared.ingredients, mix + [change_id])
      or pick(prepared.steps, mix) != pick(prepared.steps, mix + [change_id])
  })

  if not differs { return false }
  prove every mix: List<Int> {
    if is_mix_of(plan, mix) and not mix.has(change_id) { shows(plan, mix, change_id) }
  } by {
    spec tried = others.filter(id => mix.has(id))
    recipe.order_of_mix_is_ignored(plan, mix, tried)
    recipe.order_of_mix_is_ignored(plan, mix + [change_id], tried + [change_id])
  }

  true
}

// Hundreds of recipes are compared while other saves wait, so each wording is prepared just once.
data Prepared { ingredients: List<Choice>, steps: List<Choice> }
data Choice { change_id: Int?, usual: Text?, changed: Text? }

fn Prepared.new(plan: Plan) -> Prepared {
  claim result.is_of(plan)

  Prepared { ingredients: choices_in(plan.ingredients), steps: choices_in(plan.steps) }
}

fn choices_in(lines: [Line]) -> List<Choice> {
  claim every mix: List<Int> { pick(result, mix) == as_seen(lines, mix) }

  choices = lines.map(line => Choice(line))
  prove every mix: List<Int> { pick(choices, mix) == as_seen(lines, mix) } by {
    picks_what_is_seen(lines, mix)
  }

  choices
}

fn Choice.new(line: Line) -> Choice {
  claim every mix: List<Int> {
    identical(result.in_mix(mix), visible(recipe.tidy(recipe.wording(line, mix))))
  }

  Choice {
    change_id: line.change_id,
    usual: visible(recipe.tidy(line.usual)),
    changed: visible(recipe.tidy(line.changed)),
  }
}

fn Choice.in_mix(self, mix: [Int]) -> Text? {
  if @change_id is some(id) and mix.has(id) { @changed } else { @usual }
}

fn pick(choices: [Choice], mix: [Int]) -> List<Text> {
  choices.filter_map(choice => choice.in_mix(mix))
}

// Returns none if the line is left out, or nothing of it would show.
fn visible(line: Text?) -> Text? {
  shown = appearance(try line)
  if shown.is_empty() { none } else { shown }
}

spec fn Prepared.is_of(self, plan: Plan) -> Bool {
  every mix: List<Int> {
    pick(@ingredients, mix) == as_seen(plan.ingredients, mix)
      and pick(@steps, mix) == as_seen(plan.steps, mix)
  }
}

fn all_mixes(change_ids: [Int]) -> List<List<Int>> {
  claim every wanted: List<Int> { has_mix(result, change_ids, wanted) }

  var mixes: List<List<Int>> = [[]]
  for id in change_ids { mixes.append(mixes.map(mix => mix + [id])) }
  mixes
}

spec fn as_seen(lines: [Line], mix: [Int]) -> List<Text> {
  recipe.write_out(lines, mix).filter_map(line => visible(line))
}

proof fn picks_what_is_seen(lines: [Line], mix: [Int]) {
  require every line in lines { Choice(line) returns _ }
  claim pick(lines.map(line => Choice(line)), mix) == as_seen(lines, mix)

  if lines.size > 0 { picks_what_is_seen(lines[..lines.size - 1], mix) }
}

// Whichever pair is dealt, each recipe has an ingredient and a step, and the two read differently.
spec fn is_fit_to_deal(plan: Plan) -> Bool {
  never_empty(plan) and every change in plan.changes { always_shows(plan, change.id) }
}

spec fn never_empty(plan: Plan) -> Bool {
  every mix: List<Int> {
    if is_mix_of(plan, mix) { has_lines(plan, mix) }
  }
}

spec fn has_lines(plan: Plan, mix: [Int]) -> Bool {
  as_read(plan.ingredients, mix).size > 0 and as_read(plan.steps, mix).size > 0
}

spec fn always_shows(plan: Plan, tested: Int) -> Bool {
  every shared: List<Int> {
    if is_mix_of(plan, shared) and not shared.has(tested) { shows(plan, shared, tested) }
  }
}

spec fn shows(plan: Plan, shared: [Int], tested: Int) -> Bool {
  as_read(plan.ingredients, shared) != as_read(plan.ingredients, shared + [tested])
    or as_read(plan.steps, shared) != as_read(plan.steps, shared + [tested])
}

spec fn is_mix_of(plan: Plan, mix: [Int]) -> Bool {
  every id in mix { plan.has_change(id) }
}

// One of the mixes has just those of the ids that are wanted.
spec fn has_mix(mixes: [List<Int>], ids: [Int], wanted: [Int]) -> Bool {
  any mix in mixes { mix == ids.filter(id => wanted.has(id)) }
}
