// What a writer enters for a trial. A form shows the message that follows each `where`.

// Volunteers are spread over the changes, so more than this would leave most of them untested.
pub const max_changes = 6
pub const max_lines = 40

pub type Title = Text
  where not it.is_blank() and it.char_count() <= 100, "Enter a title of up to 100 characters."

pub type Introduction = Text where it.char_count() <= 1_000, "Keep this to 1,000 characters."

pub type ChangeName = Text
  where not it.is_blank() and it.char_count() <= 60, "Name the change in up to 60 characters."

pub type Warning = Text where it.char_count() <= 140, "Keep the warning to 140 characters."
pub type Wording = Text where it.char_count() <= 800, "Keep each line to 800 characters."

// `warning` is what a cook needs to know to rule the change out, such as "Contains walnuts".
pub data Change { key id: Int, name: ChangeName, warning: Warning = "" }

// An ingredient or a step. At most one change rewords it, so any mix of changes makes one recipe.
// A blank wording leaves the line out, which is how a change adds or removes one.
pub data Line { key id: Int, usual: Wording, change_id: Int? = none, changed: Wording = "" }

pub type Changes = List<Change> where it.size <= max_changes, "Try at most 6 changes at once."
pub type Lines = List<Line> where it.size <= max_lines, "Keep the list to 40 lines."

pub data Plan {
  title: Title,
  introduction: Introduction = "",
  changes: Changes = [],
  ingredients: Lines = [],
  steps: Lines = [],
}

pub fn Plan.change_ids(self) -> List<Int> { @changes.map(change => change.id) }

pub fn Plan.has_change(self, id: Int) -> Bool { @changes.any(change => change.id == id) }

// The ingredients and the steps that a change rewords.
pub fn Plan.lines_of(self, change_id: Int) -> List<Line> {
  (@ingredients + @steps).filter(line => line.change_id == change_id)
}
