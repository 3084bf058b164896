// What people write takes its direction from its first letter, wherever the page shows it.
import test_tabs { BrowserTab, css }
import server/scenarios { TestClient, checkpoint, wait }
import ../share/plan { Change, ChangeName, Introduction, Line, Plan, Title, Warning, Wording }
import ../share/rating { Note, Rating }
import ./account { joined }
import ./drafting
import ./helpers { batches_of, edit_draft, invite, offer, open_draft, rate_alike, rate_pair }
import ./main { play }
import ./running

with scenarios
with test_tabs

// "Bake at 180°C and then cool."
const step = "לאפות ב-180°C ואז לקרר"

test "a Hebrew step runs from the right, among English ones that don't" {
  play(() => {
    (ann, bo) = (joined("ann"), joined("bo"))
    id = ann.send(Server.drafting.start_from_example())
    edit_draft(ann, id, plan => { plan.steps[5].usual = step })
    tab = ann.open_tab("/trials/{id}")
    expect_only_last_step_is_reversed(tab)

    tab.click("Edit the draft")
    expect tab.count(css("textarea:dir(rtl)")) == 1 and tab.value(css("textarea:dir(rtl)")) == step

    open_draft(ann, id)
    offer(bo, id)
    cooks_tab = bo.open_tab("/trials/{id}")
    expect_only_last_step_is_reversed(cooks_tab)
    ann.send(Server.running.close(id))
    cooks_tab.reload()
    expect cooks_tab.is_visible("The most promising recipe")
    expect_only_last_step_is_reversed(cooks_tab)
  })
}

// A step's number hangs outside it, at the side where it starts, and needs room there.
fn expect_only_last_step_is_reversed(tab: BrowserTab) {
  list = tab.bounding_box(css(".steps"))
  expect tab.texts(css(".recipe li:dir(rtl)")) == [step]
  last = tab.bounding_box(css(".steps li:dir(rtl)"))
  expect list.x + list.width - (last.x + last.width) > 20.0
  expect tab.bounding_boxes(css(".steps li:dir(ltr)")).all(box => box.x - list.x > 20.0)
}

// All that's written in it starts with the word, and has a Latin letter.
fn plan_starting(word: Str) -> Plan {
  written = "{word} 180°C לקרר"
  var plan = Plan {
    title: Title.of(written) else never,
    introduction: Introduction.of(written) else never,
    ingredients: [Line { id: 0, usual: Wording.of(written) else never }],
    steps: [Line { id: 4, usual: Wording.of(written) else never }],
  }

  for id in 1..=3 {
    name = ChangeName.of("{written} {id}") else never
    plan.changes.push(Change { id, name, warning: Warning.of(written) else never })
    plan.ingredients.push(Line {
      id,
      usual: "",
      change_id: id,
      changed: Wording.of(name) else never,
    })
  }

  plan
}

// Returns the text without whatever is between the marks that give a run its own direction.
fn outside_isolates(text: Str) -> Text {
  text.split_text("\u{2068}")
    .list()
    .map(part => Text(part.cut_text("\u{2069}").1 else part))
    .join("")
}

// The word shows only between those marks, or in an element that starts with it and takes its
// direction from that, such as a list's chosen option. Each field for text takes its own too.
fn expect_own_direction(tab: BrowserTab, word: Str) {
  shown = tab.texts(css("body")).join("")
  directed =
    tab.texts(css(":is([dir=auto], bdi):not(input, textarea, option, :has([dir=auto], bdi))"))
  expect shown.contains(word)
  expect occurrences(word, shown)
    == directed.filter(text => text.starts_with(word)).sum(text => occurrences(word, text))
      + tab.count(css("option[dir=auto]:checked"))
  expect tab.count(
    css(":is(textarea, input:not([type]), form option:not([value=''])):not([dir=auto])")
  ) == 0
  expect occurrences(word, tab.title()) == 0
}

fn occurrences(word: Str, text: Str) -> Int {
  outside_isolates(text).split_text(word).list().size - 1
}

test "on every screen and in every mail, what people wrote has its own direction" {
  set_time_limit(5m)
  word = each("שלום", "مرحبا")
  play(() => {
    ann = joined("ann")
    id = ann.send(Server.drafting.start_from_example())
    tour_draft(ann, id, word)
    bo = tour_open_trial(ann, id, word)
    offer(joined("di"), id)

    since = checkpoint()
    ann.send(Server.running.close(id))
    results = bo.open_tab("/trials/{id}")
    expect results.screen().contains("Both batches also had")
    expect_own_direction(results, word)
    results.click(css("aside li:first-child button"))
    expect_own_direction(results, word)
    results.close()

    tour_next_round(ann, bo, id, word)
    wait(1m)
    mails = since.outgoing_calls("MAIL di@example.com")
    expect mails.size == 2
      and mails.all(mail => mail.body.contains(word) and occurrences(word, mail.body) == 0)
  })
}

fn tour_draft(ann: TestClient, id: Str, word: Str) {
  edit_draft(ann, id, plan => { plan = Plan { ..plan_starting(word), ingredients: [] } })
  tab = ann.open_tab("/trials/{id}")
  expect tab.screen().contains("so that it makes a difference")
  tab.click("Delete")
  expect_own_direction(tab, word)

  // Another window saves a title while she's typing one.
  tab.visit("/trials/{id}/edit")
  tab.type("Title", "Buns")
  edit_draft(ann, id, plan => {
    plan = Plan { ..plan_starting(word), title: Title.of(word) else never }
  })

  wait(5s)
  tab.click("Save the draft")
  expect tab.is_visible("Use theirs")
  expect_own_direction(tab, word)
  tab.click("Cancel")

  tab.visit("/")
  expect_own_direction(tab, word)
  tab.visit("/new")
  expect tab.count(css("form [dir=auto]")) == 3
  tab.close()
}

// Five cooks like the first change. Returns one who ruled it out, and has another in both batches.
fn tour_open_trial(ann: TestClient, id: Str, word: Str) -> TestClient {
  open_draft(ann, id)
  tab = joined("cy").open_tab("/trials/{id}")
  expect_own_direction(tab, word)
  tab.click("Rule out {plan_starting(word).changes[0].name}")
  tab.click("Deal my two recipes")
  tab.click("Mark what the other batch doesn't have")
  expect_own_direction(tab, word)
  tab.close()

  writers_tab = ann.open_tab("/trials/{id}")
  writers_tab.click("Close the trial")
  expect_own_direction(writers_tab, word)
  writers_tab.close()

  note = Note.of("{word} 180°C לקרר") else never
  (usual, changed) = (Rating { score: 5, note }, Rating { score: 7, note })
  for number in 0..5 {
    cook = joined("cook{number}")
    offer(cook, id, [2, 3])
    rate_pair(cook, id, usual, changed, recipe => recipe.ingredients.size > 1)
  }

  for number in 0..40 {
    cook = joined("bo{number}")
    offer(cook, id, [1])
    if batches_of(cook, id).all(batch => batch.recipe.ingredients.size > 1) {
      rate_alike(cook, id)
      return cook
    }
  }

  panic("no cook had a change in both batches")
}

// The first change has been adopted, and one of the others brings Bo's pair.
fn tour_next_round(ann: TestClient, bo: TestClient, last_id: Str, word: Str) {
  id = ann.send(Server.drafting.start_next_round(last_id))
  editor = ann.open_tab("/trials/{id}/edit")
  for line in 3..=4 { editor.type("Changed wording of ingredient {line}", word) }
  editor.click("Remove change 1")
  expect editor.screen().contains("Rewording loses")
  expect_own_direction(editor, word)
  editor.close()

  open_draft(ann, id)
  invite(ann, id)
  tab = bo.open_tab("/trials/{id}")
  expect tab.is_visible("You can't cook in this round") and tab.screen().contains("Now part of")
  expect_own_direction(tab, word)
  expect offer(bo, id) fails e and e.message.contains(word) and occurrences(word, e.message) == 0
}
