// The form for a whole draft.
import drafts
import editing { Draft }
import icons { Icon }
import locale
import router
import widgets/dialog
import ../../share/direction { isolated, quoted }
import ../../share/plan { Changes, Plan, max_changes }
import ../../share/wordings { Wordings }
import ../../src/drafting { Retried }
import ./layout { Field, Shell }
import ./line_fields { LineList, forget_change, new_row_id }

view EditorScreen(id: Text) at "/trials/{id}/edit" in Shell {
  live saved = await Server.drafting.plan_to_edit(id)
  live retried = await Server.drafting.retried_changes(id)
  var draft = Draft.of(@saved)
  live lost = lost_by_rewording(@draft, @retried else [])

  <title>"Edit {isolated(@saved.title)}"</title>
  <h1>"Edit the draft"</h1>
  <form
    edits={edit @draft}
    key={id}
    on.submit={
      await Server.drafting.save(id, form)
      router.push("/trials/{id}")
    }
  >
    <Field label="Title" dir="auto" value={edit @draft.title}/>
    <div>
      <label>
        "Introduction for cooks"
        <textarea
          dir="auto"
          value={edit @draft.introduction}
          placeholder="How much does it make, and what should they judge?"
        ></textarea>
      </label>
    </div>
    <ChangeList draft={edit @draft} retried={@retried} lost={@lost}/>
    <hgroup>
      <h2>"Ingredients"</h2>
      <p>
        "Pick a change beside each line that it rewords. Leave one wording blank to add or drop the line."
      </p>
    </hgroup>
    <LineList noun="ingredient" lines={edit @draft.ingredients} changes={@draft.changes}/>
    <hgroup>
      <h2>"Steps"</h2>
      <p>
        "Write both wordings as plain instructions. A word such as “instead” would give the change away."
      </p>
    </hgroup>
    <LineList noun="step" lines={edit @draft.steps} changes={@draft.changes}/>
    <drafts.Autosave name="plan"/>
    <footer>
      <LossNotice changes={@draft.changes} lost={@lost}/>
      <button class="primary">"Save the draft"</button>
      <button
        type="button"
        on.click={
          form.reset()
          router.push("/trials/{id}")
        }
      >
        "Cancel"
      </button>
    </footer>
  </form>
}

view ChangeList(edit draft: Draft<Plan>, retried: List<Retried>?, lost: List<Int>) {
  fn remove(index: Int) {
    change_id = @draft.changes[index].id.value() else return
    if retried?.any(it => it.change_id == change_id) == true {
      if not await confirm_forgetting(@draft.changes[index].name.text()) { return }
    }

    @draft.changes.retain(change => change.id.value() != change_id)
    forget_change(edit @draft.ingredients, change_id)
    forget_change(edit @draft.steps, change_id)
  }

  <hgroup>
    <h2>"Changes to try"</h2>
    <p>"Cooks see each name and warning before they volunteer, so that they can rule it out."</p>
  </hgroup>
  for i, change in @draft.changes {
    <div class="change">
      <Field
        label="Change {i + 1}"
        dir="auto"
        value={edit @draft.changes[i].name}
        placeholder="Such as “Toast the oats”"
      />
      <Field
        label="Warning, if any"
        dir="auto"
        value={edit @draft.changes[i].warning}
        placeholder="Allergens, equipment or time"
      />
      <button
        type="button"
        class="ghost icon"
        aria-label="Remove change {i + 1}"
        on.click={await remove(i)}
      >
        <Icon name={icons.x}/>
      </button>
      if retried is some(all) {
        <BroughtPairs
          pairs={all.first_where(it => it.change_id == change.id.value())?.pairs else 0}
          is_lost={lost.any(id => id == change.id.value())}
        />
      }
    </div>
  }
  if @draft.changes.size < max_changes {
    <div>
      <button type="button" on.click={@draft.changes.add().id.set(new_row_id())}>
        <Icon name={icons.plus}/>"Add a change"
      </button>
    </div>
  }
}

fn confirm_forgetting(name: Text) -> Bool {
  await dialog.confirm(
    "Remove {quoted(name)}?",
    detail: "Its pairs from earlier rounds, and any ticks that ruled it out, are forgotten, even if you add it again.",
    accept: "Remove it",
    is_destructive: true,
  )
}

// The ids of the changes whose pairs she has lost by rewording them. This follows her typing, and
// compares the wordings just as the server will when she saves.
fn lost_by_rewording(draft: Draft<Plan>, retried: [Retried]) -> List<Int> {
  retried.filter_map(change => {
    if change.pairs == 0 or not draft.changes.any(it => it.id.value() == change.change_id) {
      return none
    }

    ingredients = draft.ingredients.filter_map(line => line.value())
    steps = draft.steps.filter_map(line => line.value())
    is_same = Wordings(ingredients, steps, change.change_id) == change.wordings
    if is_same { none } else { some(change.change_id) }
  })
}

view BroughtPairs(pairs: Int, is_lost: Bool) {
  live counted = pairs.with_noun("pair", "pairs")

  <p class="brought">
    if is_lost {
      <span class="status warning">
        "Your rewording has lost its {@counted} from earlier rounds, until you put the wording back."
      </span>
    } else if pairs == 0 {
      <span class="status">"Brings no pairs from earlier rounds."</span>
    } else {
      <span class="status success">"Brings {@counted} from earlier rounds."</span>
    }
  </p>
}

// Her changes may be scrolled far out of sight while she rewords a line.
view LossNotice(changes: Draft<Changes>, lost: List<Int>) {
  live names = changes
    .filter(change => lost.any(id => id == change.id.value()))
    .map(change => quoted(change.name.text()))

  <p id="lost" class="warning" role="status">
    if not @names.is_empty() {
      "Rewording loses the earlier pairs of {locale.list(@names)}."
    }
  </p>
}
