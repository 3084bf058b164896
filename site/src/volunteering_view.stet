// An open trial, for someone who could volunteer.
import calls
import drafts
import editing { Draft }
import icons { Icon }
import ../../share/testable
import ../../src/access { Notice }
import ../../src/volunteering

pub view VolunteeringView(notice: Notice, already_ruled_out: List<Int>, already_tested: List<Int>) {
  live decision = calls.deciding_on(notice.changes)
  live is_any_left = testable.is_any_left(notice.changes, already_ruled_out, already_tested)

  // allow(unchecked-edit): the server only ever adds to what a cook has ruled out.
  var ticks = Draft.of(already_ruled_out)

  <div class="with-aside">
    <form
      class="card"
      edits={edit @ticks}
      key={notice.id}
      on.submit={
        // A stored tick may be for a change that the writer has since removed.
        @ticks.retain(tick => notice.changes.any(change => change.id == tick.value()))
        await Server.volunteering.volunteer(notice.id, @decision.seen, form)
      }
    >
      <hgroup>
        if @is_any_left {
          <h2>"Is there anything that you can't make or eat?"</h2>
          <p>
            "Tick a change to rule it out, and it won't be in either of your recipes. Your ticks are kept once you're dealt recipes, and carry only to rounds that follow from this one."
          </p>
        } else {
          <h2>"There's nothing left for you to test"</h2>
          <p>
            "You've already tested or ruled out every change. You can read the results once the trial closes."
          </p>
        }
      </hgroup>
      for change in notice.changes {
        <label class="change">
          // A stored draft isn't put back if a disabled box is tied to it.
          if already_ruled_out.has(change.id) or not @is_any_left {
            <input
              type="checkbox"
              aria-label="Rule out {change.name}"
              aria-describedby="warning-{change.id}"
              checked={already_ruled_out.has(change.id)}
              disabled
            />
          } else {
            <input
              type="checkbox"
              value="{change.id}"
              aria-label="Rule out {change.name}"
              aria-describedby="warning-{change.id}"
              checked={edit @ticks}
            />
          }
          <span>
            <strong dir="auto">{change.name}</strong>
            <small id="warning-{change.id}" dir="auto">{change.warning}</small>
            if already_tested.has(change.id) {
              <span class="status success tested">"You've already tested this"</span>
            }
          </span>
          <span class="badge danger">"Ruled out"</span>
        </label>
      }
      <drafts.Autosave name="ticks"/>
      if @is_any_left {
        if not already_tested.is_empty() {
          <p class="muted">
            "You won't test a change twice, since your earlier pair still counts. It may be in both of your recipes, unless you rule it out."
          </p>
        }
        // The writer can put anything in the usual recipe, and the app can't tell what it means.
        <p class="alert warning">
          "Ticks don't cover the usual recipe, so read both of your recipes before you bake."
          if notice.round > 1 {
            " The usual recipe may now have something that you ruled out before."
          }
        </p>
        <button class="primary"><Icon name={icons.shuffle}/>"Deal my two recipes"</button>
      }
    </form>
    <aside class="card stack">
      <h2>"What you'd do"</h2>
      <ol>
        <li>
          "Get two recipes with a code on each. They differ in one of these changes, and may share others."
        </li>
        <li>"Bake both, and score each from 1 to 9."</li>
        <li>"Find out which was which when the trial closes."</li>
      </ol>
      <p class="muted">
        "{notice.writer} will see your name and how many batches you've rated, and can work out which change you're testing. Nobody is shown your ticks, but that may give away what you ruled out. If the recipes don't suit you, you can hand them back."
      </p>
    </aside>
  </div>
}
