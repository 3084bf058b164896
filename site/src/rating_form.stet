// The form in which a cook rates one batch, or revises their rating.
import drafts
import editing { Draft }
import widgets/toasts
import ../../share/rating { describe }
import ../../src/access { Batch }
import ../../src/tasting

pub view RatingForm(id: Text, batch: Batch) {
  var draft = Draft.of(batch.rating)

  <form
    class="card"
    edits={edit @draft}
    key={batch.code}
    on.submit={
      await Server.tasting.rate(id, batch.code, form)
      toasts.show("Rating saved", kind: :success)
    }
  >
    <h2>"How was batch {batch.code}?"</h2>
    <div>
      <fieldset class="scale" aria-label="Score">
        for score in 1..=9 {
          <label>
            <input
              type="radio"
              value="{score}"
              checked={edit @draft.score}
              aria-label="{score}: {describe(score)}"
            />
            "{score}"
          </label>
        }
      </fieldset>
      <p class="meaning muted">
        if @draft.score.value() is some(score) {
          {describe(score)}
        } else {
          "1 is awful, and 9 is wonderful"
        }
      </p>
    </div>
    <div>
      <label>
        "Tasting note"
        <textarea
          dir="auto"
          value={edit @draft.note}
          placeholder="Texture, flavor, looks…"
        ></textarea>
      </label>
      <small class="muted">"Private until closing. Then it's shown without your name."</small>
    </div>
    <drafts.Autosave name="rating {batch.code}"/>
    <button class="primary">
      if batch.rating is none { "Save my rating" } else { "Update my rating" }
    </button>
  </form>
}
