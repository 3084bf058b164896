// Plans another round of a closed trial, for the questions that it left open.
import ../share/direction { isolated }
import ../share/plan { Introduction, Line, Lines, Plan }
import ../share/recipe { as_read }
import ../share/wordings { wordings_in }
import ./evidence { Tasting, Verdict, verdict_on }
import ./trial { Origin }

// A change that clearly helped becomes the usual wording, and one that clearly hurt is dropped.
// The rest are tried again.
pub fn next_round(plan: Plan, tastings: [Tasting]) -> Plan {
  claim follows_up(result, plan, tastings)

  // So a change that's tried again brings its pairs, unless the writer rewords it.
  claim every change in result.changes {
    wordings_in(result, change.id) == wordings_in(plan, change.id)
  }

  (adopted, introduction) = adopt(plan, tastings)
  settled = adopted + ids_with(:hurt, plan, tastings)
  prove every change in plan.changes {
    settled.has(change.id) == (adopted.has(change.id) or verdict_on(tastings, change.id) is :hurt)
  }

  Plan {
    ..plan,
    introduction,
    changes: plan.changes.filter(change => not settled.has(change.id)),
    ingredients: settle(plan.ingredients, settled, adopted),
    steps: settle(plan.steps, settled, adopted),
  }
}

// Links `next` to the closed trial that it follows up.
pub fn origin(last_id: Str, last: Plan, tastings: [Tasting], next: Plan) -> Origin {
  claim is_origin(result, last_id, last, tastings, next)

  (adopted, _) = adopt(last, tastings)
  Origin {
    trial_id: last_id,
    retried: next.change_ids(),
    adopted: last.changes.filter(change => adopted.has(change.id)),
    continued: next.change_ids(),
  }
}

// Returns the ids of the changes to adopt, and the introduction that announces them.
fn adopt(plan: Plan, tastings: [Tasting]) -> (List<Int>, Introduction) {
  helped = ids_with(:helped, plan, tastings)

  // If there's no room to tell cooks of them, they stay changes that can be ruled out.
  introduction = announcing(plan, helped) else return ([], plan.introduction)
  (helped, introduction)
}

// A cook can't rule out what's in the usual recipe, so the introduction has to warn them of it.
// Returns none if that would make it too long.
fn announcing(plan: Plan, adopted: [Int]) -> Introduction? {
  var text: Text = plan.introduction
  for change in plan.changes.filter(it => adopted.has(it.id)) {
    if not text.is_empty() { text.add("\n") }
    text.add("Now part of every recipe: {isolated(change.name)}")
    if not change.warning.is_blank() { text.add(" ({isolated(change.warning)})") }
  }

  Introduction.of(text)
}

fn ids_with(verdict: Verdict, plan: Plan, tastings: [Tasting]) -> List<Int> {
  claim result == judged(verdict, plan, tastings)

  plan.change_ids().filter(id => evidence.effect(tastings, id).verdict == verdict)
}

fn settle(lines: Lines, settled: [Int], adopted: [Int]) -> Lines {
  proved require every id in adopted { settled.has(id) }
  claim every mix: List<Int> {
    if every id in mix { not settled.has(id) } {
      as_read(result, mix) == as_read(lines, adopted + mix)
    }
  }

  claim every id: Int {
    if not settled.has(id) {
      result.filter(line => line.change_id == id) == lines.filter(line => line.change_id == id)
    }
  }

  lines.filter_map(line => {
    if not settled.any(id => line.change_id == id) { return some(copy line) }
    usual = if adopted.any(id => line.change_id == id) { line.changed } else { line.usual }
    if usual.is_blank() { none } else { some(Line { id: line.id, usual }) }
  })
}

// The next round adopts all that clearly helped, if it can announce them, and has the other changes
// that didn't clearly hurt. Any mix of those reads as it did before, with the adopted ones added.
pub spec fn follows_up(next: Plan, last: Plan, tastings: [Tasting]) -> Bool {
  announced = announcing(last, judged(:helped, last, tastings))
  adopted = adopted_from(last, tastings)
  next.title == last.title
    and next.introduction == (announced else last.introduction)
    and next.changes == last.changes.filter(
      it => not adopted.has(it.id) and verdict_on(tastings, it.id) is not :hurt
    )
    and every mix: List<Int> {
      if every id in mix { next.has_change(id) } {
        as_read(next.ingredients, mix) == as_read(last.ingredients, adopted + mix)
          and as_read(next.steps, mix) == as_read(last.steps, adopted + mix)
      }
    }
}

// The origin lists every change of the last round that `follows_up` leaves in the next one.
pub spec fn is_origin(
  link: Origin,
  last_id: Str,
  last: Plan,
  tastings: [Tasting],
  next: Plan,
) -> Bool {
  link.trial_id == last_id
    and link.retried == next.changes.map(change => change.id)
    and link.continued == link.retried
    and link.adopted == last.changes.filter(it => adopted_from(last, tastings).has(it.id))
}

spec fn adopted_from(last: Plan, tastings: [Tasting]) -> List<Int> {
  helped = judged(:helped, last, tastings)
  if announcing(last, helped) is none { [] } else { helped }
}

spec fn judged(verdict: Verdict, plan: Plan, tastings: [Tasting]) -> List<Int> {
  plan.changes.map(change => change.id).filter(id => verdict_on(tastings, id) == verdict)
}
