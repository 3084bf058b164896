// A draft can be saved half finished. This says what has to be mended before cooks can be dealt it.
import unicode
import ../share/plan { Change, Plan }
import ../share/recipe { Recipe }

// Each problem is a sentence for the writer. With none, the trial can open.
pub fn problems(plan: Plan) -> List<Text> {
  var found = List<Text>()
  if plan.changes.is_empty() { found.push("Add at least one change to try.") }
  if has_twins(plan.changes) { found.push("Give each change a name of its own.") }
  if not all_mixes(plan.change_ids()).all(mix => Recipe(plan, mix).is_complete()) {
    found.push("Every version of the recipe needs at least one ingredient and one step.")
  }

  for change in plan.changes {
    if not always_makes_a_difference(plan, change.id) {
      found.push(
        "Reword an ingredient or a step for “{change.name}”, so that it makes a difference."
      )
    }
  }

  found
}

fn has_twins(changes: [Change]) -> Bool {
  names = Set.of(changes.map(change => unicode.name_key(change.name)))
  ids = Set.of(changes.map(change => change.id))
  names.size < changes.size or ids.size < changes.size
}

// It isn't enough that a wording differs, since one line may add what the next one removes.
fn always_makes_a_difference(plan: Plan, change_id: Int) -> Bool {
  others = plan.change_ids().filter(id => id != change_id)
  all_mixes(others).all(mix => Recipe(plan, mix) != Recipe(plan, mix + [change_id]))
}

fn all_mixes(change_ids: [Int]) -> List<List<Int>> {
  var mixes: List<List<Int>> = [[]]
  for id in change_ids { mixes.append(mixes.map(mix => mix + [id])) }
  mixes
}
