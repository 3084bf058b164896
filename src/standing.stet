// What a cook has ruled out in a trial, and whether anything is left for them to test. Their page,
// their offer and the mail that invites them all go by this.
import ../share/plan { Change }
import ../share/testable
import ./cook_history { CookHistory }

// `ticks` are those of the cook's accepted offers in this round, even if they've since left.
pub data Standing { ticks: List<Int>, history: CookHistory }

// Something that they ruled out is now in every recipe.
pub fn Standing.is_barred(self) -> Bool { not @history.adopted.is_empty() }

// `new_ticks` are those of an offer that they're making. No id comes twice.
pub fn Standing.ruled_out(self, new_ticks: [Int] = []) -> List<Int> {
  claim every id: Int {
    result.has(id) == (@ticks.has(id) or new_ticks.has(id) or @history.ruled_out.has(id))
  }

  more = new_ticks + @history.ruled_out
  var ids = copy @ticks
  for at, id in more {
    invariant every other: Int {
      ids.has(other) == (@ticks.has(other) or more[..at].has(other))
    }

    if not ids.has(id) { ids.push(id) }
  }

  ids
}

pub fn Standing.has_any_left(self, changes: [Change], new_ticks: [Int] = []) -> Bool {
  testable.is_any_left(changes, @ruled_out(new_ticks), @history.tested)
}
