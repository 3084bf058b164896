// A cook's verdict on one batch, on the nine-point scale that tasting panels use.

pub type Score = Int where 1 <= it <= 9, "Choose a score from 1 to 9."
pub type Note = Text where it.char_count() <= 400, "Keep the note to 400 characters."

pub data Rating { score: Score, note: Note = "" }

pub table describe(score: Score) -> Str {
  1 => "Dislike extremely"
  2 => "Dislike very much"
  3 => "Dislike moderately"
  4 => "Dislike slightly"
  5 => "Neither like nor dislike"
  6 => "Like slightly"
  7 => "Like moderately"
  8 => "Like very much"
  9 => "Like extremely"
}
