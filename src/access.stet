// Who may see and do what. Queries and mutations get their rows from these functions, and don't
// test the user themselves.
part notices

import calls
import server/backend { User }
import server/private_rows { Reader }
import ../share/plan { Change, Plan }
import ../share/rating { Rating }
import ../share/recipe { Recipe }
import ./account
import ./brought_pairs { CountedRound }
import ./cook_history
import ./dealing { Code }
import ./evidence { Tasting }
import ./standing { Standing }
import ./state { Entry, State }
import ./trial { Stage, Trial }

fn visible_trial(db: State, user: User, id: Str) -> Trial {
  if db.trials.get(id) is some(trial)
      and (trial.stage is not :draft or trial.writer_id == user.id) {
    return trial
  }

  fail calls.not_found("There's no such trial. Its writer may have taken it down.")
}

// ## The writer

// The whole trial, with both wordings of every line.
pub fn own_trial(db: State, user: User, id: Str) -> Trial {
  claim if succeeds { result.writer_id == user.id }

  trial = visible_trial(db, user, id)
  if trial.writer_id != user.id { fail calls.forbidden("Only the trial's writer can do that.") }
  trial
}

pub fn own_draft(db: State, user: User, id: Str) -> Trial {
  trial = own_trial(db, user, id)
  if trial.stage is not :draft { fail calls.invalid("This trial isn't a draft any more.") }
  trial
}

pub fn own_running_trial(db: State, user: User, id: Str, now: Moment) -> Trial {
  trial = own_trial(db, user, id)
  check_is_running(trial, now)
  trial
}

// The id of the round that a trial was started from, if anyone held a pair at its close. Only its
// writer may know who they were.
pub fn last_round_with_cooks(db: State, user: User, trial: Trial) -> Text? {
  last_id = try trial.origin?.trial_id
  is_own = db.trials.read(last_id, last => last.writer_id == user.id) == true
  if is_own and db.cook_count(last_id) > 0 { last_id } else { none }
}

fn check_is_running(trial: Trial, now: Moment) {
  if trial.stage is :draft { fail calls.invalid("This trial hasn't opened yet.") }
  if not trial.is_running(now) { fail calls.invalid("This trial has closed.") }
}

// ## A cook

pub fn reader_for(user: User) -> Reader {
  claim result.owner == user.id

  private_rows.read_as(user.id)
}

pub fn own_entry(db: State, user: User, id: Str) -> Entry? {
  stored = try db.entries.get((id, user.id))
  stored.read(reader_for(user))
}

pub fn own_rating(db: State, user: User, id: Str, code: Code) -> Rating? {
  rating_by(db, id, reader_for(user), code)
}

pub fn own_standing(db: State, user: User, id: Str) -> Standing {
  db.standing_in(id, reader_for(user))
}

// One of a cook's two recipes. Nothing in it says whether it's the one with the change.
pub data Batch { key code: Code, recipe: Recipe, rating: Rating? }

// The user's batches, in the order to bake them. There are none unless they're cooking.
pub fn own_batches(db: State, user: User, id: Str) -> List<Batch> {
  claim if succeeds { are_batches_of(result, db, id, user.id) }

  plan = visible_trial(db, user, id).plan
  entry = own_entry(db, user, id) else return []
  if entry.has_left { return [] }
  entry.pair.codes().map(code => Batch {
    code,
    recipe: Recipe(plan, entry.pair.mix(code)),
    rating: own_rating(db, user, id, code),
  })
}

// They're the two whole recipes of the cook's saved pair, each with the cook's rating of it. Their
// order depends only on their codes.
pub spec fn are_batches_of(batches: [Batch], db: State, id: Str, cook_id: Str) -> Bool {
  pair = db.held_pair(id, cook_id) else return batches.is_empty()
  plan = db.trials.row(id)?.plan else return false
  batches.size == 2 and batches[0].code < batches[1].code and every batch in batches {
    batch.rating == db.saved_rating(id, cook_id, batch.code)
      and ((batch.code == pair.usual_code and batch.recipe.follows(plan, pair.shared))
        or (batch.code == pair.changed_code
          and batch.recipe.follows(plan, pair.shared + [pair.tested])))
  }
}

fn trial_to_cook(db: State, user: User, id: Str, now: Moment) -> Trial {
  trial = visible_trial(db, user, id)
  check_is_running(trial, now)
  if trial.writer_id == user.id {
    fail calls.forbidden("You know which wording is which, so you can't cook in your own trial.")
  }

  trial
}

pub fn changes_to_cook(db: State, user: User, id: Str, now: Moment) -> List<Change> {
  trial_to_cook(db, user, id, now).plan.changes
}

pub fn entry_to_change(db: State, user: User, id: Str, now: Moment) -> Entry {
  _ = trial_to_cook(db, user, id, now)
  if own_entry(db, user, id) is some(entry) and not entry.has_left { return entry }
  fail calls.forbidden("You aren't cooking in this trial.")
}

// ## The mail to a cook

// Whether an offer with no new ticks would be accepted. That gives away what the cook has ruled out
// and tested, so nobody else may be told.
pub fn could_volunteer(db: State, id: Str, cook_id: Str, now: Moment) -> Bool {
  spec past = db.past_rounds(id, cook_id)
  spec ticks = db.saved_entry(id, cook_id)?.pair.ruled_out else []
  claim result
    == (db.trials.row(id) is some(saved)
      and saved.is_running(now)
      and saved.writer_id != cook_id
      and db.held_pair(id, cook_id) is none
      and not cook_history.is_barred(past)
      and any change in saved.plan.changes {
        not ticks.has(change.id)
          and not cook_history.was_ruled_out(past, change.id)
          and not cook_history.was_tested(past, change.id)
      })

  trial = db.trials.get(id) else return false
  if not trial.is_running(now) or trial.writer_id == cook_id { return false }

  cook = private_rows.read_as(cook_id)
  if db.entries.get((id, cook_id))?.read(cook)?.has_left == false { return false }
  standing = db.standing_in(id, cook)
  not standing.is_barred() and standing.has_any_left(trial.plan.changes)
}

// ## Everyone, after closing

// Every cook's ratings in a trial, without their name, or none unless it has closed. This is the
// only way to another cook's ratings.
pub fn unsealed(db: State, id: Str) -> List<Tasting>? {
  claim (result is not none) == (db.trials.row(id)?.stage is some(:closed(_)))
  claim if result is some(tastings) { tastings == db.saved_tastings(id) }

  if db.trials.read(id, trial => trial.stage) is not some(:closed(_)) { return none }
  db.cook_ids(id).filter_map(cook_id => tasting(db, id, private_rows.read_as(cook_id)))
}

// What a trial's changes bring from its earlier rounds, oldest first.
pub fn brought(db: State, id: Str) -> List<CountedRound> {
  claim result == db.brought_rounds(id) and db.has_closed_sources(id)

  db.sources(id).map(source => {
    tastings = unsealed(db, source.trial_id) else panic("an earlier round has closed")
    CountedRound {
      number: source.number,
      trial_id: source.trial_id,
      tastings: tastings.filter(tasting => source.change_ids.has(tasting.change_id)),
    }
  })
}

// A closed trial's wordings, and the rounds that its results cover. Its own is the last.
pub fn counted(db: State, user: User, id: Str) -> (Plan, List<CountedRound>) {
  claim if succeeds {
    db.trials.row(id)?.stage is some(:closed(_)) and db.has_closed_sources(id)
  }

  claim if db.trials.row(id) is some(saved) and saved.stage is :closed(_) {
    succeeds and result.0 == saved.plan and result.1 == db.counted_rounds(id)
  }

  plan = visible_trial(db, user, id).plan
  tastings = unsealed(db, id) else fail calls.forbidden("The results are sealed until closing.")
  (plan, brought(db, id) + [CountedRound { number: db.round_number(id), trial_id: id, tastings }])
}

fn tasting(db: State, id: Str, cook: Reader) -> Tasting? {
  claim if db.saved_entry(id, cook.owner)?.has_left != true {
    result == db.saved_tasting(id, cook.owner)
  }

  stored = try db.entries.get((id, cook.owner))
  pair = (try stored.read(cook)).pair
  Tasting {
    change_id: pair.tested,
    usual: rating_by(db, id, cook, pair.usual_code),
    changed: rating_by(db, id, cook, pair.changed_code),
  }
}

fn rating_by(db: State, id: Str, cook: Reader, code: Code) -> Rating? {
  stored = try db.ratings.get((id, cook.owner, code))
  saved = try stored.read(cook)
  Rating { score: saved.score, note: saved.note }
}
