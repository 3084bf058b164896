// Writes out the recipe that a mix of changes makes. A mix is a list of the changes' ids.
import unicode
import ./plan { Line, Plan }

// A recipe as a cook reads it. Nothing in it says which wording is the usual one.
pub data Recipe { ingredients: List<Text>, steps: List<Text> }

pub fn Recipe.new(plan: Plan, mix: [Int]) -> Recipe {
  Recipe { ingredients: write_out(plan.ingredients, mix), steps: write_out(plan.steps, mix) }
}

pub fn Recipe.is_complete(self) -> Bool { not @ingredients.is_empty() and not @steps.is_empty() }

pub fn Recipe.lines_missing_from(self, other: Recipe) -> List<Text> {
  theirs = other.ingredients + other.steps
  (@ingredients + @steps).filter(line => not theirs.has(line))
}

fn write_out(lines: [Line], mix: [Int]) -> List<Text> {
  lines.map(line => Text(unicode.trim(wording(line, mix)))).filter(text => not text.is_blank())
}

pub fn wording(line: Line, mix: [Int]) -> Text {
  if line.change_id is some(id) and mix.has(id) { line.changed } else { line.usual }
}
