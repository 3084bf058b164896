import ./plan { Change }

// Change 1 rewords a line, 2 adds an ingredient and a step, and 3 removes an ingredient.
pub fn toast() -> Plan {
  Plan {
    title: "Toast",
    changes: [
      Change { id: 1, name: "Rye" },
      Change { id: 2, name: "Jam", warning: "Has strawberries" },
      Change { id: 3, name: "No salt" },
    ],
    ingredients: [
      Line { id: 1, usual: "white bread", change_id: 1, changed: "rye bread" },
      Line { id: 2, usual: "", change_id: 2, changed: "jam" },
      Line { id: 3, usual: "salt", change_id: 3, changed: " " },
    ],
    steps: [
      Line { id: 4, usual: " Toast it. " },
      Line { id: 5, usual: "", change_id: 2, changed: "Spread the jam." },
    ],
  }
}

test "with no changes it's the usual recipe, without the blank lines" {
  expect Recipe(toast(), [])
    == Recipe { ingredients: ["white bread", "salt"], steps: ["Toast it."] }
}

test "a change rewords, adds or removes its own lines, and no others" {
  expect Recipe(toast(), [1]) == Recipe { ingredients: ["rye bread", "salt"], steps: ["Toast it."] }
  expect Recipe(toast(), [3, 2])
    == Recipe { ingredients: ["white bread", "jam"], steps: ["Toast it.", "Spread the jam."] }
}

test "a changed wording is ignored once its line has no change" {
  expect wording(Line { id: 1, usual: "salt", changed: "sugar" }, [1, 2, 3]) == "salt"
}

test "a wording that has only invisible spaces leaves its line out" {
  var plan = toast()
  plan.ingredients[2].changed = "\u{200B} \u{2060}"
  expect Recipe(plan, [3]).ingredients == ["white bread"]
}

type Step = fold | rest | salt

fn recipe_of(ingredients: [Step], steps: [Step]) -> Recipe {
  Recipe {
    ingredients: ingredients.map(it => Text(it.name)),
    steps: steps.map(it => Text(it.name)),
  }
}

test "two recipes have no marks between them just if they're the same" (
  one: List<Step>,
  other: List<Step>,
) {
  first = recipe_of(one, other)
  for second in [
    recipe_of(other, one),
    recipe_of(one.reversed(), other),
    recipe_of(one, other + other),
  ] {
    is_unmarked = first.lines_missing_from(second) == Marks {}
      and second.lines_missing_from(first) == Marks {}
    expect is_unmarked == (first == second)
  }
}
