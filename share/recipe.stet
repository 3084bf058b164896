// Writes out the recipe that a mix of changes makes. A mix is a list of the changes' ids.
import diff
import unicode
import ./plan { Line, Plan }

// A recipe as a cook reads it. Nothing in it says which wording is the usual one.
pub data Recipe { ingredients: List<Text>, steps: List<Text> }

pub fn Recipe.new(plan: Plan, mix: [Int]) -> Recipe {
  claim result.follows(plan, mix)

  Recipe { ingredients: write_out(plan.ingredients, mix), steps: write_out(plan.steps, mix) }
}

// The positions of the lines that should stand out in a recipe.
pub data Marks { ingredients: List<Int> = [], steps: List<Int> = [] }

// A line that's repeated or moved counts, even though the other recipe has the same words.
pub fn Recipe.lines_missing_from(self, other: Recipe) -> Marks {
  Marks { ingredients: added(other.ingredients, @ingredients), steps: added(other.steps, @steps) }
}

fn added(before: [Text], after: [Text]) -> List<Int> {
  diff.items(before, after)
    .filter_map(item => if item is :added(at) { some(Int(at)) } else { none })
}

pub fn write_out(lines: [Line], mix: [Int]) -> List<Text> {
  claim result == as_read(lines, mix)

  lines.filter_map(line => tidy(wording(line, mix)))
}

// Returns none if the wording leaves its line out.
pub fn tidy(text: Str) -> Text? {
  if text.is_blank() { none } else { Text(unicode.trim(text)) }
}

pub fn wording(line: Line, mix: [Int]) -> Text {
  if line.change_id is some(id) and mix.has(id) { line.changed } else { line.usual }
}

// The recipe is the whole plan, in order, with just these changes made.
pub spec fn Recipe.follows(self, plan: Plan, mix: [Int]) -> Bool {
  @ingredients == as_read(plan.ingredients, mix) and @steps == as_read(plan.steps, mix)
}

pub spec fn as_read(lines: [Line], mix: [Int]) -> List<Text> {
  lines.filter_map(line => reading(line, mix))
}

// It's none if the line is left out.
pub spec fn reading(line: Line, mix: [Int]) -> Text? {
  text = if any id in mix { line.change_id == id } { line.changed } else { line.usual }
  if text.is_blank() { none } else { Text(unicode.trim(text)) }
}

pub proof fn order_of_mix_is_ignored(plan: Plan, mix: [Int], other: [Int]) {
  require every id in mix { other.has(id) } and every id in other { mix.has(id) }
  claim as_read(plan.ingredients, mix) == as_read(plan.ingredients, other)
  claim as_read(plan.steps, mix) == as_read(plan.steps, other)
}
