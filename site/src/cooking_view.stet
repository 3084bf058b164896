// An open trial, for one of its cooks. It shows one batch at a time, as they'd bake it.
import calls
import icons { Icon }
import widgets/dialog
import widgets/tabs
import ../../share/recipe { Marks }
import ../../src/access { Batch }
import ../../src/volunteering
import ./rating_form { RatingForm }
import ./recipe_card { RecipeCard }

pub view CookingView(id: Text, batches: List<Batch>) {
  var position: Int = batches.find_where(batch => batch.rating is none) else 0
  live rated = batches.count(batch => batch.rating is not none)

  if @rated == 2 {
    <p class="alert success screen-only">
      "Thank you! You've rated both, so your pair counts. You can revise either until the trial closes."
    </p>
  } else if @rated == 1 {
    <p class="alert warning screen-only">
      "One to go. A rating only counts once the other batch has one too."
    </p>
  }
  <tabs.Tabs
    id="batches"
    class="screen-only"
    aria-label="Your batches"
    items={[0, 1]}
    selected={@position}
    on.select={@position = value}
  >
    view label(index) {
      if batches.get(index) is some(batch) { <BatchLabel batch={batch} is_first={index == 0}/> }
    }
  </tabs.Tabs>
  <tabs.Panel id="batches" class="with-aside">
    if batches.get(@position) is some(batch) and batches.get(1 - @position) is some(other) {
      <BatchRecipe batch={batch} other={other}/>
      <aside class="stack screen-only">
        // Both forms stay drawn, so that a cook who is tasting side by side can switch between
        // them.
        for each_batch in batches {
          <div hidden={each_batch.code != batch.code}><RatingForm id={id} batch={each_batch}/></div>
        }
        if batch.rating is not none and other.rating is none {
          <button
            on.click={
              @position = 1 - @position
              Window.scroll_into_view("batches")
            }
          >
            "On to batch {other.code}"<Icon name={icons.arrow_right}/>
          </button>
        }
        <Advice id={id} rated={@rated}/>
      </aside>
    }
  </tabs.Panel>
}

view BatchLabel(batch: Batch, is_first: Bool) {
  if is_first { "First" } else { "Second" }
  <span class="tape">"{batch.code}"</span>
  if batch.rating is some(rating) { <span class="badge success">"Rated {rating.score}"</span> }
}

view BatchRecipe(batch: Batch, other: Batch) {
  var marks_differences = false

  <RecipeCard
    recipe={batch.recipe}
    marked={
      if @marks_differences { batch.recipe.lines_missing_from(other.recipe) } else { Marks {} }
    }
  >
    <div class="row">
      <h2>"Batch " <span class="tape">"{batch.code}"</span></h2>
      <button class="ghost end screen-only" on.click={Window.print()}>
        <Icon name={icons.printer}/>"Print"
      </button>
    </div>
    <label class="screen-only">
      <input type="checkbox" role="switch" checked={edit @marks_differences}/>
      "Mark what the other batch doesn't have"
    </label>
  </RecipeCard>
}

view Advice(id: Text, rated: Int) {
  live decision = calls.deciding_on(rated)

  fn leave() {
    detail =
      "Any ratings that you gave are removed. You can volunteer again, and rule out more changes."
    if await dialog.confirm("Hand back your recipes?", detail: detail, accept: "Hand them back") {
      await Server.volunteering.leave(id, @decision.seen)
    }
  }

  <div class="card stack">
    <h3>"For a fair test"</h3>
    <p class="muted">
      "Follow each recipe to the letter, with the same oven and ingredients. If you can, have someone else plate the batches, and taste them side by side."
    </p>
    <button class="link" on.click={await leave()}>"I can't make these"</button>
  </div>
}
