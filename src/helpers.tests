// The steps that scenes share. Those for accounts are in account.tests and people.tests, and a
// helper that only one file uses stays in that file.
import calls { Edit, ExportCall, Seen }
import test_tabs { BrowserTab, css }
import server/scenarios { Checkpoint, TestClient, wait }
import ../share/plan { Plan }
import ../share/rating { Note, Rating, Score }
import ../share/recipe { Recipe }
import ./access { Batch }
import ./account { joined }
import ./cookies { brown_butter, chill, walnuts }
import ./dealing { Code }
import ./drafting
import ./inviting
import ./progress { Progress }
import ./results { Results }
import ./running
import ./tasting
import ./trial_page
import ./volunteering

// ## The writer

// Opens the cookie example, and returns its id.
pub fn open_cookies(writer: TestClient, deadline: Moment? = none) -> Text {
  id = writer.send(Server.drafting.start_from_example())
  open_draft(writer, id, deadline)
  id
}

pub fn draft_plan(writer: TestClient, plan: Plan) -> Text {
  id = writer.send(Server.drafting.start_from_example())
  edit_draft(writer, id, saved => { saved = plan })
  id
}

pub fn open_plan(writer: TestClient, plan: Plan, deadline: Moment? = none) -> Text {
  id = draft_plan(writer, plan)
  open_draft(writer, id, deadline)
  id
}

pub fn edit_draft(writer: TestClient, id: Str, make_edit: fn(edit Plan)) {
  saved = writer.send(Server.drafting.plan_to_edit(id))
  var plan = copy saved
  make_edit(edit plan)
  _ = writer.send(Server.drafting.save(id, Edit.of(saved, plan)))
}

pub fn open_draft(writer: TestClient, id: Str, deadline: Moment? = none) {
  plan = writer.send(Server.drafting.plan_to_edit(id))
  writer.send(Server.running.open(id, Seen.of(plan), deadline))
}

// Closes a trial, and returns the id of its next round, which is a draft.
pub fn draft_next(writer: TestClient, id: Str) -> Text {
  writer.send(Server.running.close(id))
  writer.send(Server.drafting.start_next_round(id))
}

// Closes a trial, and returns the id of its next round, which is open.
pub fn open_next(writer: TestClient, id: Str) -> Text {
  writer.send(Server.running.close(id))
  open_another(writer, id)
}

// The same for a trial that has already closed.
pub fn open_another(writer: TestClient, last_id: Str) -> Text {
  id = writer.send(Server.drafting.start_next_round(last_id))
  open_draft(writer, id)
  id
}

pub fn invite(writer: TestClient, id: Str) { writer.send(Server.inviting.invite_back(id)) }

pub fn progress_of(writer: TestClient, id: Str) -> Progress {
  :running(_, progress) = writer.send(Server.trial_page.get(id)).content else panic("it isn't open")
  progress
}

// ## A cook

// Volunteers with the changes that the trial has now.
pub fn offer(cook: TestClient, id: Str, ticks: [Int] = []) {
  changes = cook.send(Server.trial_page.get(id)).notice.changes
  cook.send(Server.volunteering.volunteer(id, Seen.of(changes), ticks))
}

pub fn batches_of(cook: TestClient, id: Str) -> List<Batch> {
  :cooking(batches) = cook.send(Server.trial_page.get(id)).content else panic("they aren't cooking")
  batches
}

pub fn has_step_with(word: Str, recipe: Recipe) -> Bool {
  recipe.steps.any(step => step.contains(word))
}

pub fn batches_with(word: Str, cook: TestClient, id: Str) -> Int {
  batches_of(cook, id).count(batch => has_step_with(word, batch.recipe))
}

// The word for whichever of the cookie's changes the cook tests.
pub fn tested_word(cook: TestClient, id: Str) -> Text {
  ["amber", "fridge", "walnuts"].first_where(word => batches_with(word, cook, id) == 1) else never
}

pub fn first_rating(id: Str, code: Code, score: Score, note: Note = "") -> ExportCall<Rating?> {
  Server.tasting.rate(id, code, Edit.of(none, Rating { score, note }))
}

// Tells the batches apart by reading their recipes, as a cook would. One with no rating is skipped.
pub fn rate_pair(
  cook: TestClient,
  id: Str,
  usual: Rating?,
  changed: Rating?,
  has_change: fn(Recipe) -> Bool,
) {
  for batch in batches_of(cook, id) {
    rating = (if has_change(batch.recipe) { changed } else { usual }) else continue
    _ = cook.send(first_rating(id, batch.code, rating.score, rating.note))
  }
}

pub fn rate_alike(cook: TestClient, id: Str) {
  for batch in batches_of(cook, id) { _ = cook.send(first_rating(id, batch.code, 5)) }
}

// Has a cook rule out all of the cookie's changes but one, and rate the batches that have a score.
pub fn bake(
  cook: TestClient,
  id: Str,
  change_id: Int,
  usual: Score? = none,
  changed: Score? = none,
  note_on_changed: Note = "",
) {
  plan = cookies.example()
  offer(cook, id, plan.change_ids().filter(other => other != change_id))
  rate_pair(
    cook,
    id,
    usual: usual.map(score => Rating { score }),
    changed: changed.map(score => Rating { score, note: note_on_changed }),
    has_change: recipe => recipe != Recipe(plan, []),
  )
}

// Rates both of a cook's batches, and returns the word for the change that they tested.
pub fn finish_cookies(cook: TestClient, id: Str) -> Text {
  rate_alike(cook, id)
  tested_word(cook, id)
}

// ## A cook's page

pub type Interruption = reload | go_back | follow_link | close_tab

// Takes a cook away from a trial's page and back, and returns the tab that they end up in.
pub fn interrupt(cook: TestClient, take tab: BrowserTab, how: Interruption) -> BrowserTab {
  address = tab.address()
  match how {
    :reload => tab.reload()
    :go_back => {
      tab.click("My kitchen")
      tab.back()
    }
    :follow_link => {
      tab.click("Volunteer")
      tab.click("Chocolate chip cookies")
    }
    :close_tab => {
      tab.close()
      return cook.open_tab(address)
    }
  }

  tab
}

pub const when_ticks_are_kept = "Your ticks are kept once you're dealt recipes, and carry only to rounds that follow from this one."

pub const first_round_warning =
  "Ticks don't cover the usual recipe, so read both of your recipes before you bake."

pub const later_round_warning =
  "{first_round_warning} The usual recipe may now have something that you ruled out before."

// What the form says just above its button.
pub fn last_warning(tab: BrowserTab) -> Text { tab.texts(css("p:has(+ button.primary)")).join("") }

// ## Results and mail

pub fn results_of(reader: TestClient, id: Str) -> Results {
  :closed(results) = reader.send(Server.trial_page.get(id)).content else panic("it isn't closed")
  results
}

// Gives the mail time to go out, and returns a name for each that isn't about a round's results.
pub fn mailed(since: Checkpoint) -> List<Text> {
  wait(1m)
  mails = since.outgoing_calls("MAIL").filter(it => it.header("subject") != "The results are in")
  mails.map(mail => Text(mail.text["MAIL ".size..].cut('@').0)).sorted()
}

// ## Stories that several files tell

// A newcomer for each score tests the change, and gives the usual batch 5. They're numbered after
// `name`, as in "cook0".
pub fn newcomers_bake(id: Str, change_id: Int, scores: [Score], name: Str = "cook") {
  for number, score in scores {
    bake(joined("{name}{number}"), id, change_id, usual: 5, changed: score)
  }
}

pub fn make_walnuts_help(id: Str) { newcomers_bake(id, walnuts, [7, 7, 7, 7, 7]) }

// Browning gets -2 and +1. Chilling gets +2, +3 and +2 from harsh cooks. The one cook who finished
// with walnuts has left, and another rated just one batch. Returns Ann, Bo and the trial's id.
pub fn closed_cookies() -> (TestClient, TestClient, Text) {
  (ann, bo, leaver) = (joined("ann"), joined("bo"), joined("hal"))
  id = open_cookies(ann)
  bake(bo, id, chill, usual: 2, changed: 4, note_on_changed: "Thicker, with a toffee edge")
  bake(joined("cy"), id, chill, usual: 1, changed: 4, note_on_changed: "Worth the wait")
  bake(joined("di"), id, chill, usual: 3, changed: 5)
  bake(joined("ed"), id, brown_butter, usual: 9, changed: 7, note_on_changed: "A bit dry")
  bake(joined("flo"), id, brown_butter, usual: 8, changed: 9)
  bake(joined("gus"), id, walnuts, changed: 9, note_on_changed: "Half a pair")
  bake(leaver, id, walnuts, usual: 1, changed: 9)
  leaver.send(Server.volunteering.leave(id, Seen.of(2)))
  ann.send(Server.running.close(id))
  (ann, bo, id)
}
