import ./recipe { toast }

const jam = 2

// Jam has two ingredients here, with the salt between them, and a step.
fn jammy_toast() -> Plan {
  var plan = toast()
  plan.ingredients.push(Line { id: 6, usual: "thé", change_id: jam, changed: "iced tea" })
  plan
}

fn jam_survives(make_edit: fn(edit Plan)) -> Bool {
  var plan = jammy_toast()
  make_edit(edit plan)
  wordings_in(plan, jam) == wordings_in(jammy_toast(), jam)
}

test "spacing, invisible characters and how an accent was typed aren't a difference" {
  expect jam_survives(plan => { plan.ingredients[3].changed = " iced \u{A0}\n tea " })
  expect jam_survives(plan => { plan.ingredients[3].changed = "iced t\u{AD}ea\u{200B}" })
  expect jam_survives(plan => { plan.ingredients[3].usual = "the\u{301}" })
  expect jam_survives(plan => { plan.steps[1].usual = " \u{2060}" })
  expect jam_survives(plan => plan.steps.push(Line { id: 7, usual: " ", change_id: jam }))
}

test "a change's name and warning, and other lines, aren't part of its wordings" {
  expect jam_survives(plan => { plan.changes[1].name = "Jelly" })
  expect jam_survives(plan => { plan.changes[1].warning = "" })
  expect jam_survives(plan => { plan.ingredients[0].changed = "brioche" })
  expect jam_survives(plan => { plan.steps[1].id = 99 })
  expect jam_survives(plan => plan.steps.swap(0, 1))
  expect jam_survives(plan => { _ = plan.ingredients.remove(2) })
}

test "either wording of any of its lines makes a difference" {
  expect not jam_survives(plan => { plan.ingredients[3].usual = "the" })
  expect not jam_survives(plan => { plan.ingredients[1].changed = "Jam" })
  expect not jam_survives(plan => { plan.steps[1].usual = "Spread the butter." })
  expect not jam_survives(plan => { plan.steps[1].changed = "Spread thejam." })
  expect not jam_survives(plan => {
    plan.ingredients[1] = Line { id: 2, usual: "jam", change_id: jam, changed: "" }
  })
}

test "so does adding, dropping or moving one of its lines" {
  expect not jam_survives(plan => { plan.steps[0].change_id = jam })
  expect not jam_survives(plan => plan.steps.push(Line { ..jammy_toast().steps[1], id: 7 }))
  expect not jam_survives(plan => { plan.steps[1].change_id = each(none, some(1)) })
  expect not jam_survives(plan => { _ = plan.ingredients.remove(3) })
  expect not jam_survives(plan => plan.ingredients.swap(1, 3))
  expect not jam_survives(plan => {
    moved = plan.ingredients.remove(3)
    plan.steps.insert(0, moved)
  })
}
