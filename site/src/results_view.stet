// A closed trial.
import icons { Icon }
import locale
import router
import ../../share/direction { quoted }
import ../../src/access { Notice }
import ../../src/drafting
import ../../src/results { BestRecipe, Results }
import ./effect_table { EffectTable }
import ./finding_card { FindingCard }
import ./own_pair_card { OwnPairCard }
import ./recipe_card { RecipeCard }

pub view ResultsView(notice: Notice, results: Results) {
  live pairs = results.findings.sum(finding => finding.effect.testers)
  live brought = @pairs - results.finishers
  live differences = results.findings.flat_map(finding => finding.differences)
  live reach = max(3, @differences.map(points => points.abs()).max() else 0)

  <section class="screen-only">
    <hgroup>
      <h2>"What the cooks found"</h2>
      <p id="turnout">
        "{results.finishers} of {notice.cooks.with_noun("cook", "cooks")} rated both batches."
      </p>
      if @brought > 0 {
        <p id="brought">
          "These results also count {@brought.with_noun("pair", "pairs")} from earlier rounds."
        </p>
      }
    </hgroup>
    <EffectTable findings={results.findings}/>
    <p class="muted">
      <small>
        "An effect is how many more points a cook gave their batch with the change than their batch without it, on a scale of 1 to 9. It's called clear when it's over twice what chance would typically give, which takes at least five testers."
      </small>
    </p>
  </section>
  <div class.with-aside={results.own_pair is not none}>
    <BestRecipeCard best={results.best} has_evidence={@pairs > 0}/>
    if results.own_pair is some(pair) { <OwnPairCard pair={pair}/> }
  </div>
  <section class="screen-only">
    <h2>"Change by change"</h2>
    for finding in results.findings {
      <FindingCard finding={finding} round={notice.round} reach={@reach}/>
    }
  </section>
  if notice.my_part is :writer { <NextRound id={notice.id}/> }
}

view NextRound(id: Text) {
  <section class="screen-only">
    <header>
      <hgroup>
        <h2>"Still wondering?"</h2>
        <p>
          "Another round keeps what clearly helped, drops what clearly hurt, and tries the rest again, building on the pairs that they have so far."
        </p>
      </hgroup>
      <button
        on.click={
          next = await Server.drafting.start_next_round(id)
          router.push("/trials/{next}/edit")
        }
      >
        <Icon name={icons.repeat}/>"Draft another round"
      </button>
    </header>
  </section>
}

view BestRecipeCard(best: BestRecipe, has_evidence: Bool) {
  <RecipeCard recipe={best.recipe} marked={best.new_lines}>
    <div class="row">
      <h2>"The most promising recipe"</h2>
      <button class="ghost end screen-only" on.click={Window.print()}>
        <Icon name={icons.printer}/>"Print"
      </button>
    </div>
    <p id="best-summary">
      if not has_evidence {
        "Nothing was tested, so this is the usual recipe."
      } else if best.changes.is_empty() {
        "No change came out ahead, so this is the usual recipe."
      } else {
        "The usual recipe, with what came out ahead: {locale.list(best.changes.map(name => quoted(name)))}."
      }
    </p>
  </RecipeCard>
}
