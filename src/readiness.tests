import ../share/plan { Line }
import ../share/recipe { toast }

expect problems(toast()).is_empty()
expect all_mixes([7, 9]) == [[], [7], [9], [7, 9]]

const needs_lines = "Every version of the recipe needs at least one ingredient and one step."
const rye_does_nothing = "Reword an ingredient or a step for “Rye”, so that it makes a difference."

test "a draft with only a title needs a change and a recipe" {
  expect problems(Plan { title: "Toast" }) == ["Add at least one change to try.", needs_lines]
}

test "two changes can't share a name or an id" {
  var same_name = toast(), same_id = toast()
  same_name.changes[1].name = "RYE"
  same_id.changes[1].id = 1
  expect problems(each(same_name, same_id)) == ["Give each change a name of its own."]
}

test "a change that only adds a space makes no difference" {
  var plan = toast()
  plan.ingredients[0].changed = "white bread "
  expect problems(plan) == [rye_does_nothing]
}

test "a change that only doubles a space between words makes no difference" {
  var plan = toast()
  plan.ingredients[0].changed = "white  bread"
  expect problems(plan) == [rye_does_nothing]
}

test "a change that only adds an invisible line makes no difference" {
  var plan = toast()
  plan.ingredients[0].change_id = none
  plan.steps.push(Line { id: 6, usual: "", change_id: 1, changed: "\u{200B}" })
  expect problems(plan) == [rye_does_nothing]
}

table Gap    | text: Str {
  space      | " "
  two_spaces | "  "
  tab        | "\t"
  line_break | "\n"
  no_break   | "\u{A0}"
}

table Unseen       | text: Str {
  nothing          | ""
  zero_width_space | "\u{200B}"
  soft_hyphen      | "\u{AD}"
  direction_mark   | "\u{200E}"
  byte_order_mark  | "\u{FEFF}"
}

// One of the ways to type "sauté it".
data Typing { gap: Gap, unseen: Unseen, is_accent_apart: Bool }

fn Typing.text(self) -> Text {
  accented = if @is_accent_apart { "e\u{301}" } else { "é" }
  unseen = @unseen.text
  "{unseen} sau{unseen}t{accented}{@gap.text}{unseen}{@gap.text}it"
}

test "wordings and names differ just if a cook could see it" (one: Typing, other: Typing) {
  var reworded = toast(), renamed = toast()
  reworded.ingredients[0].usual = one.text()
  reworded.ingredients[0].changed = other.text()
  expect problems(reworded) == [rye_does_nothing]

  // A capital counts, since 1 T is three times 1 t.
  for visibly_changed in [other.text().replace("t", "T"), other.text().replace("it", "i t")] {
    reworded.ingredients[0].changed = visibly_changed
    expect problems(reworded).is_empty()
  }

  renamed.changes[0].name = one.text()
  renamed.changes[1].name = other.text()
  expect problems(renamed) == ["Give each change a name of its own."]
}

test "a line that can't be seen doesn't count as a step" (gap: Gap, unseen: Unseen) {
  var plan = toast()
  plan.steps[0].usual = "{unseen.text}{gap.text}"
  expect problems(plan) == [needs_lines]
}

test "a change that moves a line past another makes no difference when that one is left out" {
  var plan = toast()
  plan.ingredients = [
    Line { id: 1, usual: "bread", change_id: 1, changed: "" },
    Line { id: 2, usual: "salt", change_id: 3, changed: "" },
    Line { id: 3, usual: "", change_id: 1, changed: "bread" },
  ]
  expect problems(plan) == [rye_does_nothing]
}

test "two changes can't remove all the ingredients between them" {
  var plan = toast()
  plan.ingredients[0].changed = ""
  expect problems(plan) == [needs_lines]
}
