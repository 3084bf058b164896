import ../share/plan { Line }
import ../share/recipe { toast }

expect problems(toast()).is_empty()
expect all_mixes([7, 9]) == [[], [7], [9], [7, 9]]

const needs_lines = "Every version of the recipe needs at least one ingredient and one step."
const rye_does_nothing = "Reword an ingredient or a step for “Rye”, so that it makes a difference."

test "a draft with only a title needs a change and a recipe" {
  expect problems(Plan { title: "Toast" }) == ["Add at least one change to try.", needs_lines]
}

test "two changes can't share a name or an id" {
  var same_name = toast(), same_id = toast()
  same_name.changes[1].name = "RYE"
  same_id.changes[1].id = 1
  expect problems(each(same_name, same_id)) == ["Give each change a name of its own."]
}

test "a change that only adds a space makes no difference" {
  var plan = toast()
  plan.ingredients[0].changed = "white bread "
  expect problems(plan) == [rye_does_nothing]
}

test "a change that only doubles a space between words makes no difference" {
  var plan = toast()
  plan.ingredients[0].changed = "white  bread"
  expect problems(plan) == [rye_does_nothing]
}

test "a change that only adds an invisible line makes no difference" {
  var plan = toast()
  plan.ingredients[0].change_id = none
  plan.steps.push(Line { id: 6, usual: "", change_id: 1, changed: "\u{200B}" })
  expect problems(plan) == [rye_does_nothing]
}

test "a change that moves a line past another makes no difference when that one is left out" {
  var plan = toast()
  plan.ingredients = [
    Line { id: 1, usual: "bread", change_id: 1, changed: "" },
    Line { id: 2, usual: "salt", change_id: 3, changed: "" },
    Line { id: 3, usual: "", change_id: 1, changed: "bread" },
  ]
  expect problems(plan) == [rye_does_nothing]
}

test "two changes can't remove all the ingredients between them" {
  var plan = toast()
  plan.ingredients[0].changed = ""
  expect problems(plan) == [needs_lines]
}
