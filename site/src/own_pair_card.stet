// After closing, this tells a cook which of their batches had the change.
import locale
import widgets/dialog
import ../../share/direction { quoted }
import ../../src/access { Batch }
import ../../src/results { OwnPair }
import ./recipe_card { RecipeCard }

pub view OwnPairCard(pair: OwnPair) {
  <aside class="card stack screen-only">
    <h2>"Your pair"</h2>
    <p>"You were testing {quoted(pair.tested)}, {outcome(pair)}"</p>
    <ul class="list">
      <BatchRow batch={pair.usual} label="Without it"/>
      <BatchRow batch={pair.changed} label="With it"/>
    </ul>
    if not pair.shared.is_empty() {
      <p class="muted">
        "Both batches also had {locale.list(pair.shared.map(name => quoted(name)))}."
      </p>
    }
  </aside>
}

fn outcome(pair: OwnPair) -> Str {
  match (pair.usual.rating?.score, pair.changed.rating?.score) {
    (some(usual), some(changed)) if changed > usual => "and liked it better."
    (some(usual), some(changed)) if changed < usual => "and liked it less."
    (some(_), some(_)) => "and liked both the same."
    else => "but didn't rate both batches, so your pair wasn't counted."
  }
}

view BatchRow(batch: Batch, label: Str) {
  var is_reading = false

  <li>
    <span class="tape">"{batch.code}"</span>
    <div>
      <strong>
        if batch.rating is some(rating) { "{label}: {rating.score}" } else { "{label}: not rated" }
      </strong>
    </div>
    <button class="link" aria-label="Read batch {batch.code}" on.click={@is_reading = true}>
      "Read"
    </button>
    if @is_reading {
      <dialog.Dialog
        aria-label="Batch {batch.code}"
        style.width="50rem"
        style.padding="0"
        on.close={@is_reading = false}
      >
        <RecipeCard recipe={batch.recipe}>
          <div class="row">
            <h2>"Batch {batch.code}"</h2>
            <button class="end" on.click={@is_reading = false}>"Close"</button>
          </div>
        </RecipeCard>
      </dialog.Dialog>
    }
  </li>
}
