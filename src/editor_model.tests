// Plays generated edits of one line in the real editor, beside a plain model of its two wordings.
import test_tabs { BrowserTab }
import server/scenarios { TestClient }
import ../share/plan { Change }
import ./account { joined }
import ./drafting
import ./helpers { edit_draft }
import ./main { play }

with scenarios
with test_tabs

table Choice | label: Str {
  no_change  | "Never changes"
  first      | "A"
  second     | "B"
}

table Words | text: Str {
  blank     | ""
  space     | " "
  nuts      | "nuts"
  figs      | "figs"
}

type Pause = goes_on | saves | reloads | discards | cancels | replaces_change

// She picks in the line's list, may type either wording, and may then be interrupted.
data Step { choice: Choice, usual: Words? = none, changed: Words? = none, pause: Pause = :goes_on }

type Story = List<Step> where it.size <= 3

// Whether the usual wording is copied at the next pick of a change, if the changed one is empty.
type Copying = due | allowed | over

// `has_saved_change` says that the line was saved with a change, which she hasn't removed since.
data Row {
  usual: Text,
  changed: Text = "",
  choice: Choice = :no_change,
  copying: Copying = :due,
  has_saved_change: Bool = false,
}

test "a wording changes only when it's typed, or is copied at its line's first change" (
  first: Step,
  second: Step,
  rest: Story,
) {
  set_time_limit(5m)
  tell([first, second] + rest)
}

test "a wording may be copied again once its change is removed" {
  tell([
    Step { choice: each(:no_change, :first, :second), pause: :saves },
    Step { choice: :second, changed: Words.blank, pause: :reloads },
    Step { choice: :second, pause: :replaces_change },
    Step { choice: :no_change, pause: each(:goes_on, :reloads) },
    Step { choice: :second },
  ])
}

test "whatever comes between two picks, the second undoes no wording" {
  set_time_limit(5m)
  tell([
    Step { choice: :first, changed: Words.blank, pause: each(:goes_on, :saves, :reloads) },
    Step { choice: each(:no_change, :second), pause: Pause.all[each(0..6)] },
    Step { choice: :first },
  ])
}

fn tell(story: [Step]) {
  play(() => {
    ann = joined("ann")
    id = ann.send(Server.drafting.start("Buns", "chocolate", ""))
    edit_draft(ann, id, plan => {
      plan.changes = [Change { id: 1, name: "A" }, Change { id: 2, name: "B" }]
    })

    tab = ann.open_tab("/trials/{id}/edit")
    var saved = Row { usual: "chocolate" }, row = copy saved
    for step in story {
      row.fill_in(tab, step)
      row.compare_with(tab)
      row.pause(tab, step.pause, edit saved)
      row.compare_with(tab)
    }

    tab.click("Save the draft")
    plan = ann.send(Server.drafting.plan_to_edit(id))
    line = plan.ingredients[0]
    expect line.usual == row.usual and line.changed == row.changed
    name = plan.changes.first_where(change => change.id == line.change_id)?.name
    expect (name else "Never changes") == row.choice.label
  })
}

fn Row.fill_in(edit self, tab: BrowserTab, step: Step) {
  tab.type("Change for ingredient 1", step.choice.label)
  @choice = step.choice
  if @choice is not :no_change {
    is_copied = match @copying {
      :due => true
      :allowed => tab.value("Changed wording of ingredient 1") != ""
      :over => false
    }

    if is_copied and @changed == "" { @changed = @usual }
    @copying = :over
    @compare_with(tab)
    if step.changed is some(words) {
      tab.type("Changed wording of ingredient 1", words.text)
      @changed = words.text
    }
  }

  if step.usual is some(words) {
    tab.type("Wording of ingredient 1", words.text)
    @usual = words.text
  }
}

fn Row.pause(edit self, tab: BrowserTab, pause: Pause, edit saved: Row) {
  match pause {
    :goes_on => {}
    :saves => {
      tab.click("Save the draft")
      tab.click("Edit the draft")
      @has_saved_change = @choice is not :no_change
      if not @has_saved_change { @copying = :due }
      saved = copy self
    }
    :reloads => {
      // This puts back what differs from the saved draft, and not the steps that led there.
      tab.reload()
      @copying = if @choice is :no_change and not @has_saved_change { :due } else { :over }
    }
    :discards => {
      tab.reload()
      if tab.is_visible("Discard") { tab.click("Discard") }
      self = copy saved
    }
    :cancels => {
      tab.click("Cancel")
      tab.click("Edit the draft")
      self = copy saved
    }

    // A line with no usual wording would go with its change.
    :replaces_change => if @choice is :second and not @usual.is_blank() {
      tab.click("Remove change 2")
      tab.click("Add a change")
      tab.type("Change 2", "B")

      // A line that's saved with the other change may still count as having had one.
      has_saved_change = saved.choice is :first
      self = Row {
        usual: @usual,
        copying: if has_saved_change { :allowed } else { :due },
        has_saved_change,
      }
    }
  }
}

fn Row.compare_with(self, tab: BrowserTab) {
  expect tab.value("Wording of ingredient 1") == @usual
  if @choice is not :no_change {
    expect tab.value("Changed wording of ingredient 1") == @changed
  }
}
