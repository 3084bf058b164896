// Plans another round of a closed trial, for the questions that it left open.
import ../share/plan { Line, Lines, Plan }
import ./evidence { Tasting }

// A change that clearly helped becomes the usual wording, and one that clearly hurt is dropped.
// The rest are tried again.
pub fn next_round(plan: Plan, tastings: [Tasting]) -> Plan {
  var next = copy plan
  for change in plan.changes {
    verdict = evidence.effect(tastings, change.id).verdict
    if verdict is not :helped | :hurt { continue }
    next.changes.retain(other => other.id != change.id)
    next.ingredients = settle(next.ingredients, change.id, is_adopted: verdict is :helped)
    next.steps = settle(next.steps, change.id, is_adopted: verdict is :helped)
  }

  next
}

fn settle(lines: Lines, change_id: Int, is_adopted: Bool) -> Lines {
  lines.filter_map(line => {
    if line.change_id != change_id { return some(copy line) }
    usual = if is_adopted { line.changed } else { line.usual }
    if usual.is_blank() { none } else { some(Line { id: line.id, usual }) }
  })
}
