// Plans another round of a closed trial, for the questions that it left open.
import ../share/plan { Line, Lines, Plan }
import ../share/recipe { as_read }
import ./evidence { Tasting, Verdict, verdict_on }

// A change that clearly helped becomes the usual wording, and one that clearly hurt is dropped.
// The rest are tried again.
pub fn next_round(plan: Plan, tastings: [Tasting]) -> Plan {
  claim follows_up(result, plan, tastings)

  adopted = ids_with(:helped, plan, tastings)
  settled = adopted + ids_with(:hurt, plan, tastings)
  prove every change in plan.changes {
    settled.has(change.id) == (verdict_on(tastings, change.id) is :helped | :hurt)
  }

  Plan {
    ..plan,
    changes: plan.changes.filter(change => not settled.has(change.id)),
    ingredients: settle(plan.ingredients, settled, adopted),
    steps: settle(plan.steps, settled, adopted),
  }
}

fn ids_with(verdict: Verdict, plan: Plan, tastings: [Tasting]) -> List<Int> {
  claim result == judged(verdict, plan, tastings)

  plan.change_ids().filter(id => evidence.effect(tastings, id).verdict == verdict)
}

fn settle(lines: Lines, settled: [Int], adopted: [Int]) -> Lines {
  proved require every id in adopted { settled.has(id) }
  claim every mix: List<Int> {
    if every id in mix { not settled.has(id) } {
      as_read(result, mix) == as_read(lines, adopted + mix)
    }
  }

  lines.filter_map(line => {
    if not settled.any(id => line.change_id == id) { return some(copy line) }
    usual = if adopted.any(id => line.change_id == id) { line.changed } else { line.usual }
    if usual.is_blank() { none } else { some(Line { id: line.id, usual }) }
  })
}

// The next round has just the changes with no clear result. Any mix of them reads as it did in the
// last round with all that clearly helped added, and nothing that clearly hurt.
pub spec fn follows_up(next: Plan, last: Plan, tastings: [Tasting]) -> Bool {
  helped = judged(:helped, last, tastings)
  next.title == last.title
    and next.introduction == last.introduction
    and next.changes
      == last.changes.filter(it => verdict_on(tastings, it.id) is not :helped | :hurt)
    and every mix: List<Int> {
      if every id in mix { next.has_change(id) } {
        as_read(next.ingredients, mix) == as_read(last.ingredients, helped + mix)
          and as_read(next.steps, mix) == as_read(last.steps, helped + mix)
      }
    }
}

spec fn judged(verdict: Verdict, plan: Plan, tastings: [Tasting]) -> List<Int> {
  plan.changes.map(change => change.id).filter(id => verdict_on(tastings, id) == verdict)
}
