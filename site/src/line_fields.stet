// The editor's lists of ingredients and steps.
import editing { Draft }
import icons { Icon }
import extra/sortable { Sortable }
import ../../share/plan { Changes, Line, Lines, max_lines }

// It's random so that rows added on two devices can't be taken for each other.
pub fn new_row_id() -> Int { Random.below(1 << 50) }

// Puts a removed change's lines back to their usual wording, and drops those that it added.
pub fn forget_change(edit lines: Draft<Lines>, change_id: Int) {
  lines.retain(line => line.change_id.value() != change_id or not line.usual.text().is_blank())
  for i in 0..lines.size {
    if lines[i].change_id.value() == change_id {
      lines[i].change_id.set(none)
      lines[i].changed.set("")
    }
  }
}

pub view LineList(noun: Literal, edit lines: Draft<Lines>, changes: Draft<Changes>) {
  live ids = @lines.filter_map(line => line.id.value())

  <Sortable
    class="{noun}-lines"
    items={@ids}
    id={id => id}
    name={id => "{noun} {(@ids.find(id) else 0) + 1}"}
    label="{noun}s"
    by_handle_only
    on.move={
      moved = @lines.remove(value.from.index)
      @lines.insert(value.to.index, moved)
    }
  >
    view row(id) {
      if @ids.find(id) is some(i) {
        <LineFields
          name="{noun} {i + 1}"
          line={edit @lines[i]}
          changes={changes}
          on.remove={_ = @lines.remove(i)}
        />
      }
    }
  </Sortable>
  if @lines.size < max_lines {
    <div>
      <button type="button" on.click={@lines.add().id.set(new_row_id())}>
        <Icon name={icons.plus}/>"Add {noun}"
      </button>
    </div>
  }
}

view LineFields(name: Str, edit line: Draft<Line>, changes: Draft<Changes>, on.remove) {
  live is_varied = @line.change_id.value() is not none

  // Most changes reword only a few words, so the changed wording starts as the usual one. After
  // that, a blank one is the writer's own, and leaves the line out.
  fn start_changed_wording() {
    if @line.changed.text().is_empty() { @line.changed.set(@line.usual.value() else "") }
  }

  <div class="line">
    <div class="wordings">
      <div>
        <label>
          if @is_varied { <small>"Usual"</small> }
          <textarea
            rows="1"
            dir="auto"
            aria-label="Wording of {name}"
            placeholder={if @is_varied { "Left out" }}
            value={edit @line.usual}
          ></textarea>
        </label>
      </div>
      if @is_varied {
        <div>
          <label>
            <small>"Changed"</small>
            <textarea
              rows="1"
              dir="auto"
              class="changed"
              aria-label="Changed wording of {name}"
              placeholder="Left out"
              value={edit @line.changed}
            ></textarea>
          </label>
        </div>
      }
    </div>
    <ChangePicker
      name={name}
      change_id={edit @line.change_id}
      changes={changes}
      on.first_change={start_changed_wording()}
    />
    <button type="button" class="ghost icon" aria-label="Remove {name}" on.click={on.remove()}>
      <Icon name={icons.x}/>
    </button>
  </div>
}

// A line's list of changes. A pick is the line's first change if it has had none, or if the last
// that it had has been removed.
view ChangePicker(
  name: Str,
  edit change_id: Draft<Int?>,
  changes: Draft<Changes>,
  on.first_change,
) {
  // This remembers the line's change while it's on "Never changes".
  var remembered = @change_id.value()

  fn pick(previous: Int?) {
    picked = @change_id.value()
    had_change = changes.any(change => change.id.value() == previous)
    if picked is not none and not had_change { on.first_change() }
    @remembered = picked else previous
  }

  // By the time a handler runs, the draft has the pick. This still has what was drawn.
  latest = @change_id.value() else @remembered

  <select aria-label="Change for {name}" value={edit @change_id} on.change={pick(latest)}>
    <option value="">"Never changes"</option>
    for i, change in changes {
      <option value={change.id.text()} dir="auto">
        if change.name.text().is_blank() { "Change {i + 1}" } else { {change.name.text()} }
      </option>
    }
  </select>
}
