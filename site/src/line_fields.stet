// The editor's lists of ingredients and steps.
import editing { Draft }
import icons { Icon }
import extra/sortable { Sortable }
import ../../share/plan { Changes, Line, Lines, max_lines }

// It's random so that rows added on two devices can't be taken for each other.
pub fn new_row_id() -> Int { Random.below(1 << 50) }

// Puts a removed change's lines back to their usual wording, and drops those that it added.
pub fn forget_change(edit lines: Draft<Lines>, change_id: Int) {
  lines.retain(line => line.change_id.value() != change_id or not line.usual.text().is_blank())
  for i in 0..lines.size {
    if lines[i].change_id.value() == change_id {
      lines[i].change_id.set(none)
      lines[i].changed.set("")
    }
  }
}

pub view LineList(noun: Literal, edit lines: Draft<Lines>, changes: Draft<Changes>) {
  live ids = @lines.filter_map(line => line.id.value())

  <Sortable
    class="{noun}-lines"
    items={@ids}
    id={id => id}
    name={id => "{noun} {(@ids.find(id) else 0) + 1}"}
    label="{noun}s"
    by_handle_only
    on.move={
      moved = @lines.remove(value.from.index)
      @lines.insert(value.to.index, moved)
    }
  >
    view row(id) {
      if @ids.find(id) is some(i) {
        <LineFields
          name="{noun} {i + 1}"
          line={edit @lines[i]}
          drawn_change_id={@lines[i].change_id.value()}
          changes={changes}
          on.remove={_ = @lines.remove(i)}
        />
      }
    }
  </Sortable>
  if @lines.size < max_lines {
    <div>
      <button type="button" on.click={@lines.add().id.set(new_row_id())}>
        <Icon name={icons.plus}/>"Add {noun}"
      </button>
    </div>
  }
}

// In a handler, `line` already has the change that was picked, and `drawn_change_id` has the one
// before.
view LineFields(
  name: Str,
  edit line: Draft<Line>,
  drawn_change_id: Int?,
  changes: Draft<Changes>,
  on.remove,
) {
  live is_varied = @line.change_id.value() is not none

  // The change that it was saved with, or was last given. Picking "Never changes" doesn't clear it.
  var last_change_id = drawn_change_id

  // Most changes reword only a few words, so the changed wording starts as the usual one. After
  // that, a blank one is the writer's own, and leaves the line out.
  fn note_pick() {
    earlier = drawn_change_id else @last_change_id
    is_first = @is_varied and not changes.any(change => change.id.value() == earlier)
    if is_first and @line.changed.text().is_empty() {
      @line.changed.set(@line.usual.value() else "")
    }

    @last_change_id = @line.change_id.value() else earlier
  }

  <div class="line">
    <div class="wordings">
      <div>
        <label>
          if @is_varied { <small>"Usual"</small> }
          <textarea
            rows="1"
            dir="auto"
            aria-label="Wording of {name}"
            placeholder={if @is_varied { "Left out" }}
            value={edit @line.usual}
          ></textarea>
        </label>
      </div>
      if @is_varied {
        <div>
          <label>
            <small>"Changed"</small>
            <textarea
              rows="1"
              dir="auto"
              class="changed"
              aria-label="Changed wording of {name}"
              placeholder="Left out"
              value={edit @line.changed}
            ></textarea>
          </label>
        </div>
      }
    </div>
    <select aria-label="Change for {name}" value={edit @line.change_id} on.change={note_pick()}>
      <option value="">"Never changes"</option>
      for i, change in changes {
        <option value={change.id.text()} dir="auto">
          if change.name.text().is_blank() { "Change {i + 1}" } else { {change.name.text()} }
        </option>
      }
    </select>
    <button type="button" class="ghost icon" aria-label="Remove {name}" on.click={on.remove()}>
      <Icon name={icons.x}/>
    </button>
  </div>
}
