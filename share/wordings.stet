// Compares wordings as a cook would see them.
import unicode
import ./plan { Line, Plan }

// This is the same for texts that differ only in their spacing, in invisible characters, or in how
// an accent was typed.
pub fn appearance(text: Str) -> Text {
  shown = unicode.split_where(text, unicode.is_default_ignorable).join("")
  unicode.nfc(unicode.words(shown).join(" "))
}

// What a pair tests: the usual and the changed appearance of each of one change's lines, in order.
pub data Wordings { ingredients: List<(Text, Text)>, steps: List<(Text, Text)> }

pub fn Wordings.new(ingredients: [Line], steps: [Line], change_id: Int) -> Wordings {
  Wordings { ingredients: own_lines(ingredients, change_id), steps: own_lines(steps, change_id) }
}

pub fn wordings_in(plan: Plan, change_id: Int) -> Wordings {
  Wordings(plan.ingredients, plan.steps, change_id)
}

// A line that's blank both ways is in no recipe.
fn own_lines(lines: [Line], change_id: Int) -> List<(Text, Text)> {
  lines
    .filter(line => line.change_id == change_id)
    .map(line => (appearance(line.usual), appearance(line.changed)))
    .filter(((usual, changed)) => not usual.is_empty() or not changed.is_empty())
}
