// Shows a writer any of the recipes that her trial could deal.
import ../../share/plan { Plan }
import ../../share/recipe { Recipe }
import ./recipe_card { RecipeCard }

pub view Preview(plan: Plan) {
  var mix: List<Int> = []

  <RecipeCard recipe={Recipe(plan, @mix)}>
    <h2>"Preview"</h2>
    <div class="row" style.column-gap="1.5rem" role="group" aria-label="Changes to preview">
      for change in plan.changes {
        <label>
          <input
            type="checkbox"
            role="switch"
            checked={@mix.has(change.id)}
            on.change={
              if checked { @mix.push(change.id) } else { @mix.retain(it => it != change.id) }
            }
          />
          <span dir="auto">{change.name}</span>
        </label>
      }
    </div>
  </RecipeCard>
}
