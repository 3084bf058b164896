// A closed trial.
import icons { Icon }
import locale
import ../../src/access { Notice }
import ../../src/results { BestRecipe, Results }
import ./effect_table { EffectTable }
import ./recipe_card { RecipeCard }

pub view ResultsView(notice: Notice, results: Results) {
  live pairs = results.findings.sum(finding => finding.effect.testers)

  <section class="screen-only">
    <hgroup>
      <h2>"What the cooks found"</h2>
      <p id="turnout">
        "{@pairs} of {notice.cooks.with_noun("cook", "cooks")} rated both batches."
      </p>
    </hgroup>
    <EffectTable findings={results.findings}/>
    <p class="muted">
      <small>
        "An effect is how many more points a cook gave their batch with the change than their batch without it, on a scale of 1 to 9. It's called clear when it's over twice what chance would typically give, which takes at least five testers."
      </small>
    </p>
  </section>
  <BestRecipeCard best={results.best} has_evidence={@pairs > 0}/>
}

view BestRecipeCard(best: BestRecipe, has_evidence: Bool) {
  <RecipeCard recipe={best.recipe} marked={best.new_lines}>
    <div class="row">
      <h2>"The most promising recipe"</h2>
      <button class="ghost end screen-only" on.click={Window.print()}>
        <Icon name={icons.printer}/>"Print"
      </button>
    </div>
    <p id="best-summary">
      if not has_evidence {
        "Nothing was tested, so this is the usual recipe."
      } else if best.changes.is_empty() {
        "No change came out ahead, so this is the usual recipe."
      } else {
        "The usual recipe, with what came out ahead: {locale.list(best.changes.map(name => "“{name}”"))}."
      }
    </p>
  </RecipeCard>
}
