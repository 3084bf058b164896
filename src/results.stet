// What everyone is shown once a trial has closed.
import server/backend { User }
import ../share/plan { Change, Plan }
import ../share/recipe { Recipe }
import ./access { Batch }
import ./evidence { Effect, Tasting }
import ./state { State }

pub data Results { findings: List<Finding>, best: BestRecipe, own_pair: OwnPair? }

pub data Finding {
  key id: Int,
  name: Text,
  effect: Effect,
  rewordings: List<Rewording>,
  differences: List<Int>,
  remarks: List<Remark>,
}

pub data Rewording { usual: Text, changed: Text }

// One cook's notes on their two batches.
pub data Remark { difference: Int, on_usual: Text, on_changed: Text }

// Tells a cook which of their batches was which.
pub data OwnPair { tested: Text, shared: List<Text>, usual: Batch, changed: Batch }

// `new_lines` are those that the usual recipe doesn't have.
pub data BestRecipe { changes: List<Text>, recipe: Recipe, new_lines: List<Text> }

pub fn Results.new(db: State, user: User, id: Str) -> Results {
  (plan, tastings) = access.unsealed(db, user, id)
  var findings = plan.changes.map(change => Finding(plan, change, tastings))

  // The best come first, and the untested last.
  findings.sort_by(it => (it.effect.average is none, -(it.effect.average?.units else 0)))
  best = BestRecipe(plan, evidence.most_promising(tastings, plan.change_ids()))
  Results { findings, best, own_pair: own_pair(db, user, id, plan) }
}

// Tastings come in the order of their cooks' ids, which could tell whose they are. So the lists
// here are sorted by what they say.
fn Finding.new(plan: Plan, change: Change, tastings: [Tasting]) -> Finding {
  remarks = tastings.filter(tasting => tasting.change_id == change.id).filter_map(remark)
  Finding {
    id: change.id,
    name: change.name,
    effect: evidence.effect(tastings, change.id),
    rewordings: plan.lines_of(change.id)
      .map(it => Rewording { usual: it.usual, changed: it.changed }),
    differences: evidence.differences(tastings, change.id).sorted(),
    remarks: remarks.sorted_by(it => (-it.difference, it.on_changed[..], it.on_usual[..])),
  }
}

// Returns none unless the pair is complete, and has a note.
fn remark(tasting: Tasting) -> Remark? {
  (usual, changed) = (try tasting.usual, try tasting.changed)
  if usual.note.is_blank() and changed.note.is_blank() { return none }
  Remark { difference: try tasting.difference(), on_usual: usual.note, on_changed: changed.note }
}

fn own_pair(db: State, user: User, id: Str, plan: Plan) -> OwnPair? {
  pair = (try access.own_entry(db, user, id)).pair
  batches = access.own_batches(db, user, id)
  OwnPair {
    tested: (try plan.changes.first_where(change => change.id == pair.tested)).name,
    shared: names_in(plan, pair.shared),
    usual: try batches.first_where(batch => batch.code == pair.usual_code),
    changed: try batches.first_where(batch => batch.code == pair.changed_code),
  }
}

fn BestRecipe.new(plan: Plan, mix: [Int]) -> BestRecipe {
  recipe = Recipe(plan, mix)
  BestRecipe {
    changes: names_in(plan, mix),
    new_lines: recipe.lines_missing_from(Recipe(plan, [])),
    recipe,
  }
}

fn names_in(plan: Plan, mix: [Int]) -> List<Text> {
  plan.changes.filter(change => mix.has(change.id)).map(change => Text(change.name))
}
