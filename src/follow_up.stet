// Plans another round of a closed trial, for the questions that it left open.
import ../share/plan { Introduction, Line, Lines, Plan }
import ../share/recipe { as_read }
import ./evidence { Tasting, Verdict, verdict_on }

// A change that clearly helped becomes the usual wording, and one that clearly hurt is dropped.
// The rest are tried again.
pub fn next_round(plan: Plan, tastings: [Tasting]) -> Plan {
  claim follows_up(result, plan, tastings)

  helped = ids_with(:helped, plan, tastings)
  introduction = announcing(plan, helped)

  // If there's no room to tell cooks of them, they stay changes that can be ruled out.
  adopted: List<Int> = if introduction is none { [] } else { helped }
  settled = adopted + ids_with(:hurt, plan, tastings)
  prove every change in plan.changes {
    settled.has(change.id) == (adopted.has(change.id) or verdict_on(tastings, change.id) is :hurt)
  }

  Plan {
    ..plan,
    introduction: introduction else plan.introduction,
    changes: plan.changes.filter(change => not settled.has(change.id)),
    ingredients: settle(plan.ingredients, settled, adopted),
    steps: settle(plan.steps, settled, adopted),
  }
}

// A cook can't rule out what's in the usual recipe, so the introduction has to warn them of it.
// Returns none if that would make it too long.
fn announcing(plan: Plan, adopted: [Int]) -> Introduction? {
  var text: Text = plan.introduction
  for change in plan.changes.filter(it => adopted.has(it.id)) {
    if not text.is_empty() { text.add("\n") }
    text.add("Now part of every recipe: {change.name}")
    if not change.warning.is_blank() { text.add(" ({change.warning})") }
  }

  Introduction.of(text)
}

fn ids_with(verdict: Verdict, plan: Plan, tastings: [Tasting]) -> List<Int> {
  claim result == judged(verdict, plan, tastings)

  plan.change_ids().filter(id => evidence.effect(tastings, id).verdict == verdict)
}

fn settle(lines: Lines, settled: [Int], adopted: [Int]) -> Lines {
  proved require every id in adopted { settled.has(id) }
  claim every mix: List<Int> {
    if every id in mix { not settled.has(id) } {
      as_read(result, mix) == as_read(lines, adopted + mix)
    }
  }

  lines.filter_map(line => {
    if not settled.any(id => line.change_id == id) { return some(copy line) }
    usual = if adopted.any(id => line.change_id == id) { line.changed } else { line.usual }
    if usual.is_blank() { none } else { some(Line { id: line.id, usual }) }
  })
}

// The next round adopts all that clearly helped, if it can announce them, and has the other changes
// that didn't clearly hurt. Any mix of those reads as it did before, with the adopted ones added.
pub spec fn follows_up(next: Plan, last: Plan, tastings: [Tasting]) -> Bool {
  helped = judged(:helped, last, tastings)
  announced = announcing(last, helped)
  adopted: List<Int> = if announced is none { [] } else { helped }
  next.title == last.title
    and next.introduction == (announced else last.introduction)
    and next.changes == last.changes.filter(
      it => not adopted.has(it.id) and verdict_on(tastings, it.id) is not :hurt
    )
    and every mix: List<Int> {
      if every id in mix { next.has_change(id) } {
        as_read(next.ingredients, mix) == as_read(last.ingredients, adopted + mix)
          and as_read(next.steps, mix) == as_read(last.steps, adopted + mix)
      }
    }
}

spec fn judged(verdict: Verdict, plan: Plan, tastings: [Tasting]) -> List<Int> {
  plan.changes.map(change => change.id).filter(id => verdict_on(tastings, id) == verdict)
}
