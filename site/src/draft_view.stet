// A draft, with what it needs before it can open.
import calls
import icons { Icon }
import router
import widgets/dialog
import ../../share/direction { quoted }
import ../../share/plan { Plan }
import ../../src/drafting
import ../../src/running
import ./layout { Field }
import ./preview { Preview }

pub view DraftView(id: Text, plan: Plan, deadline: Moment?, problems: List<Text>) {
  <div class="with-aside">
    <Preview plan={plan}/>
    <aside class="card stack">
      <h2>"Only you can see this draft"</h2>
      for i, problem in problems key i { <p class="alert warning">{problem}</p> }
      <div class="row">
        <a class="button" class.primary={not problems.is_empty()} href="/trials/{id}/edit">
          <Icon name={icons.pencil}/>"Edit the draft"
        </a>
        <DeleteButton id={id} plan={plan}/>
      </div>
      if problems.is_empty() { <OpenForm id={id} plan={plan} deadline={deadline}/> }
    </aside>
  </div>
}

view OpenForm(id: Text, plan: Plan, deadline: Moment?) {
  live decision = calls.deciding_on(plan)

  <hr/>
  <form on.submit={await Server.running.open(id, @decision.seen, form)}>
    <p>
      "Read it through with each change switched on. Once someone volunteers, the wording is fixed. Anyone here can volunteer, and can read the whole recipe after closing."
    </p>
    <Field label="Deadline, if any" name="deadline" type="datetime-local" value={deadline}/>
    <button class="primary">"Open the trial"</button>
  </form>
}

view DeleteButton(id: Text, plan: Plan) {
  live decision = calls.deciding_on(plan)

  <button
    class="ghost"
    on.click={
      if await dialog.confirm(
        "Delete {quoted(plan.title)}?",
        accept: "Delete it",
        is_destructive: true,
      ) {
        await Server.drafting.delete(id, @decision.seen)
        router.replace("/")
      }
    }
  >
    <Icon name={icons.trash_2}/>"Delete"
  </button>
}
