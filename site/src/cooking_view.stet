// An open trial, for one of its cooks. It shows one batch at a time, as they'd bake it.
import icons { Icon }
import widgets/dialog
import widgets/tabs
import ../../src/access { Batch }
import ../../src/volunteering
import ./recipe_card { RecipeCard }

pub view CookingView(id: Text, batches: List<Batch>) {
  var position = 0
  var marks_differences = false

  <tabs.Tabs
    id="batches"
    class="screen-only"
    aria-label="Your batches"
    items={[0, 1]}
    selected={@position}
    on.select={@position = value}
  >
    view label(index) {
      if batches.get(index) is some(batch) { <BatchLabel batch={batch} is_first={index == 0}/> }
    }
  </tabs.Tabs>
  <tabs.Panel id="batches" class="with-aside">
    if batches.get(@position) is some(batch) {
      <RecipeCard
        recipe={batch.recipe}
        other={if @marks_differences { batches.get(1 - @position)?.recipe } else { none }}
      >
        <div class="row">
          <h2>"Batch " <span class="tape">"{batch.code}"</span></h2>
          <button class="ghost end screen-only" on.click={Window.print()}>
            <Icon name={icons.printer}/>"Print"
          </button>
        </div>
        <label class="screen-only">
          <input type="checkbox" role="switch" checked={edit @marks_differences}/>
          "Mark what the other batch doesn't have"
        </label>
      </RecipeCard>
      <aside class="stack screen-only">
        <Advice id={id}/>
      </aside>
    }
  </tabs.Panel>
}

view BatchLabel(batch: Batch, is_first: Bool) {
  if is_first { "First" } else { "Second" }
  <span class="tape">"{batch.code}"</span>
}

view Advice(id: Text) {
  <div class="card stack">
    <h3>"For a fair test"</h3>
    <p class="muted">
      "Follow each recipe to the letter, with the same oven and ingredients. If you can, have someone else plate the batches, and taste them side by side."
    </p>
    <button
      class="link"
      on.click={
        if await dialog.confirm(
          "Hand back your recipes?",
          detail: "You can volunteer again, and rule out more changes.",
          accept: "Hand them back",
        ) {
          await Server.volunteering.leave(id)
        }
      }
    >
      "I can't make these"
    </button>
  </div>
}
