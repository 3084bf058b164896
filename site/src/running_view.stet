// An open trial, as its writer sees it.
import browser
import editing { Draft }
import icons { Icon }
import locale
import widgets/dialog
import widgets/toasts
import ../../share/closing { Loss }
import ../../share/direction { quoted }
import ../../share/plan { Plan }
import ../../src/access { Notice }
import ../../src/progress { Progress }
import ../../src/running { Schedule }
import ./last_cooks_view { LastCooksView }
import ./layout { Field }
import ./preview { Preview }
import ./progress_view { ProgressView }

pub view RunningView(notice: Notice, plan: Plan, progress: Progress) {
  <div class="with-aside">
    <div class="stack">
      <ProgressView progress={progress} is_later_round={notice.round > 1}/>
    </div>
    <aside class="card stack">
      <h2>"Your trial is open"</h2>
      <p class="muted">"Scores stay sealed until it closes, even from you."</p>
      <button on.click={await copy_link(notice.id)}>
        <Icon name={icons.link}/>"Copy the link for cooks"
      </button>
      <LastCooksView id={notice.id} invitations={progress.invitations}/>
      <hr/>
      if notice.stage is :open(_, deadline) {
        <DeadlineForm id={notice.id} schedule={Schedule { deadline }}/>
      }
      <hr/>
      <div class="row">
        <button class="primary" on.click={await close(notice.id, progress)}>
          "Close the trial"
        </button>
        if progress.may_return_to_draft {
          <button class="ghost" on.click={await Server.running.return_to_draft(notice.id)}>
            "Back to draft"
          </button>
        }
      </div>
    </aside>
    <Preview plan={plan}/>
  </div>
}

view DeadlineForm(id: Text, schedule: Schedule) {
  var draft = Draft.of(schedule)

  <form
    edits={edit @draft}
    key={id}
    on.submit={
      await Server.running.reschedule(id, form)
      toasts.show("Saved", kind: :success)
    }
  >
    <Field label="Deadline, if any" type="datetime-local" value={edit @draft.deadline}/>
    <button>"Save the deadline"</button>
  </form>
}

fn copy_link(id: Str) {
  if await Clipboard.write("{window.origin}/trials/{id}") {
    toasts.show("Link copied", kind: :success)
  } else {
    toasts.show("Your browser wouldn't copy it. Send this page's address instead.", kind: :warning)
  }
}

fn close(id: Str, progress: Progress) {
  loss = Loss(progress.changes, progress.cooks)
  detail = cost_of_closing(loss, progress)
  if await dialog.confirm("Close the trial?", detail: detail, accept: "Close and show results") {
    await Server.running.close(id, accepted: loss)
  }
}

fn cost_of_closing(loss: Loss, progress: Progress) -> Text {
  untested = progress.changes
    .filter(change => loss.untested.has(change.id))
    .map(change => quoted(change.name))

  var detail = ""
  if loss.unfinished > 0 {
    detail.add("{loss.unfinished.with_noun("cook hasn't", "cooks haven't")} finished. ")
  }

  if not untested.is_empty() {
    detail.add("This would leave {locale.list(untested)} untested. ")
  }

  detail + "A closed trial can't be reopened."
}
