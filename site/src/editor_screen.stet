// The form for a whole draft.
import drafts
import editing { Draft }
import icons { Icon }
import router
import widgets/dialog
import ../../share/plan { Plan, max_changes }
import ../../share/wordings { Wordings }
import ../../src/drafting { Retried }
import ./layout { Field, Shell }
import ./line_fields { LineList, forget_change, new_row_id }

view EditorScreen(id: Text) at "/trials/{id}/edit" in Shell {
  live saved = await Server.drafting.plan_to_edit(id)
  live retried = await Server.drafting.retried_changes(id)
  var draft = Draft.of(@saved)

  <title>"Edit {@saved.title}"</title>
  <h1>"Edit the draft"</h1>
  <form
    edits={edit @draft}
    key={id}
    on.submit={
      await Server.drafting.save(id, form)
      router.push("/trials/{id}")
    }
  >
    <Field label="Title" value={edit @draft.title}/>
    <div>
      <label>
        "Introduction for cooks"
        <textarea
          value={edit @draft.introduction}
          placeholder="How much does it make, and what should they judge?"
        ></textarea>
      </label>
    </div>
    <ChangeList draft={edit @draft} retried={@retried}/>
    <hgroup>
      <h2>"Ingredients"</h2>
      <p>
        "Pick a change beside each line that it rewords. Leave one wording blank to add or drop the line."
      </p>
    </hgroup>
    <LineList noun="ingredient" lines={edit @draft.ingredients} changes={@draft.changes}/>
    <hgroup>
      <h2>"Steps"</h2>
      <p>
        "Write both wordings as plain instructions. A word such as “instead” would give the change away."
      </p>
    </hgroup>
    <LineList noun="step" lines={edit @draft.steps} changes={@draft.changes}/>
    <drafts.Autosave name="plan"/>
    <footer>
      <button class="primary">"Save the draft"</button>
      <button
        type="button"
        on.click={
          form.reset()
          router.push("/trials/{id}")
        }
      >
        "Cancel"
      </button>
    </footer>
  </form>
}

view ChangeList(edit draft: Draft<Plan>, retried: List<Retried>?) {
  fn remove(index: Int) {
    change_id = @draft.changes[index].id.value() else return
    if retried?.any(it => it.change_id == change_id) == true {
      if not await confirm_forgetting(@draft.changes[index].name.text()) { return }
    }

    @draft.changes.retain(change => change.id.value() != change_id)
    forget_change(edit @draft.ingredients, change_id)
    forget_change(edit @draft.steps, change_id)
  }

  <hgroup>
    <h2>"Changes to try"</h2>
    <p>"Cooks see each name and warning before they volunteer, so that they can rule it out."</p>
  </hgroup>
  for i, change in @draft.changes {
    <div class="change">
      <Field
        label="Change {i + 1}"
        value={edit @draft.changes[i].name}
        placeholder="Such as “Toast the oats”"
      />
      <Field
        label="Warning, if any"
        value={edit @draft.changes[i].warning}
        placeholder="Allergens, equipment or time"
      />
      <button
        type="button"
        class="ghost icon"
        aria-label="Remove change {i + 1}"
        on.click={await remove(i)}
      >
        <Icon name={icons.x}/>
      </button>
      if retried is some(all) {
        <BroughtPairs draft={@draft} retried={all.first_where(it => it.change_id == change.id.value())}/>
      }
    </div>
  }
  if @draft.changes.size < max_changes {
    <div>
      <button type="button" on.click={@draft.changes.add().id.set(new_row_id())}>
        <Icon name={icons.plus}/>"Add a change"
      </button>
    </div>
  }
}

fn confirm_forgetting(name: Text) -> Bool {
  await dialog.confirm(
    "Remove “{name}”?",
    detail: "Its pairs from earlier rounds, and any ticks that ruled it out, are forgotten, even if you add it again.",
    accept: "Remove it",
    is_destructive: true,
  )
}

// This follows her typing, and compares the wordings just as the server will when she saves.
view BroughtPairs(draft: Draft<Plan>, retried: Retried?) {
  live pairs = retried?.pairs else 0
  live is_reworded = retried is some(change) and change.wordings != Wordings(
    draft.ingredients.filter_map(line => line.value()),
    draft.steps.filter_map(line => line.value()),
    change.change_id,
  )

  <p class="brought" role="status">
    if @pairs == 0 {
      <span class="status">"Brings no pairs from earlier rounds."</span>
    } else if @is_reworded {
      <span class="status warning">
        "Your rewording has lost its {@pairs.with_noun("pair", "pairs")} from earlier rounds, until you put the wording back."
      </span>
    } else {
      <span class="status success">"Brings {@pairs.with_noun("pair", "pairs")} from earlier rounds."</span>
    }
  </p>
}
