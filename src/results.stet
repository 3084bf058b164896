// What everyone is shown once a trial has closed.
import server/backend { User }
import ../share/plan { Plan }
import ../share/recipe { Recipe }
import ./access
import ./evidence { Effect }
import ./state { State }

pub data Results { findings: List<Finding>, best: BestRecipe }
pub data Finding { key id: Int, name: Text, effect: Effect }

// `new_lines` are those that the usual recipe doesn't have.
pub data BestRecipe { changes: List<Text>, recipe: Recipe, new_lines: List<Text> }

pub fn Results.new(db: State, user: User, id: Str) -> Results {
  (plan, tastings) = access.unsealed(db, user, id)
  var findings = plan.changes.map(change => {
    Finding { id: change.id, name: change.name, effect: evidence.effect(tastings, change.id) }
  })

  // The best come first, and the untested last.
  findings.sort_by(it => (it.effect.average is none, -(it.effect.average?.units else 0)))
  Results { findings, best: BestRecipe(plan, evidence.most_promising(tastings, plan.change_ids())) }
}

fn BestRecipe.new(plan: Plan, mix: [Int]) -> BestRecipe {
  recipe = Recipe(plan, mix)
  BestRecipe {
    changes: names_in(plan, mix),
    new_lines: recipe.lines_missing_from(Recipe(plan, [])),
    recipe,
  }
}

fn names_in(plan: Plan, mix: [Int]) -> List<Text> {
  plan.changes.filter(change => mix.has(change.id)).map(change => Text(change.name))
}
