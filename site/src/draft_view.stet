// A draft, with any of the recipes that it could deal.
import calls
import icons { Icon }
import router
import widgets/dialog
import ../../share/plan { Plan }
import ../../share/recipe { Recipe }
import ../../src/drafting
import ./recipe_card { RecipeCard }

pub view DraftView(id: Text, plan: Plan, problems: List<Text>) {
  var mix: List<Int> = []

  <div class="with-aside">
    <RecipeCard recipe={Recipe(plan, @mix)}>
      <h2>"Preview"</h2>
      <div class="row" style.column-gap="1.5rem" role="group" aria-label="Changes to preview">
        for change in plan.changes {
          <label>
            <input
              type="checkbox"
              role="switch"
              checked={@mix.has(change.id)}
              on.change={
                if checked { @mix.push(change.id) } else { @mix.retain(it => it != change.id) }
              }
            />
            {change.name}
          </label>
        }
      </div>
    </RecipeCard>
    <aside class="card stack">
      <h2>"Only you can see this draft"</h2>
      for i, problem in problems key i { <p class="alert warning">{problem}</p> }
      <div class="row">
        <a class="button" class.primary={not problems.is_empty()} href="/trials/{id}/edit">
          <Icon name={icons.pencil}/>"Edit the draft"
        </a>
        <DeleteButton id={id} plan={plan}/>
      </div>
    </aside>
  </div>
}

view DeleteButton(id: Text, plan: Plan) {
  live decision = calls.deciding_on(plan)

  <button
    class="ghost"
    on.click={
      if await dialog.confirm("Delete “{plan.title}”?", accept: "Delete it", is_destructive: true) {
        await Server.drafting.delete(id, @decision.seen)
        router.replace("/")
      }
    }
  >
    <Icon name={icons.trash_2}/>"Delete"
  </button>
}
