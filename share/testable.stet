// The form and the server both ask this, so a cook is shown the button just when it can work.
import ./plan { Change }

// Whether there's a change that a cook has neither ruled out nor already tested.
pub fn is_any_left(changes: [Change], ruled_out: [Int], tested: [Int]) -> Bool {
  claim result != every change in changes { ruled_out.has(change.id) or tested.has(change.id) }

  changes.any(change => not ruled_out.has(change.id) and not tested.has(change.id))
}
