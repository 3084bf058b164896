// What the server saves, and the rules that it follows. Rows are held in memory, and each change is
// synced to a log on disk before the reply is sent.
part state_spec

import server/members
import server/private_rows { Private, Reader }
import server/saved_state
import server/store
import ../share/plan { Plan }
import ../share/rating { Note, Rating, Score }
import ./brought_pairs { CountedRound, Source }
import ./cook_history { CookHistory, PastRound }
import ./dealing { Code, Pair }
import ./evidence { Tasting }
import ./roles { Role }
import ./rules
import ./trial { Origin, Trial }

// A form shows the message that follows each `where`.
pub type UserName = Text
  where not it.is_blank() and it.char_count() <= 100, "Enter a name of up to 100 characters."

pub data TrialIndexes {
  writer: store.Index<Text>,
  opened: store.Index<Moment>,
  closed: store.Index<Moment>,
  deadline: store.Due,
}

pub TrialIndexes is store.Indexes<Text, Trial> {
  fn add_keys(edit self, _id: Text, trial: Trial) {
    @writer.add(trial.writer_id)
    match trial.stage {
      :draft => {}
      :open(since, deadline) => {
        @opened.add(since)
        @deadline.add(deadline)
      }
      :closed(at) => @closed.add(at)
    }
  }
}

// A cook's part in a trial. It's kept when they leave, in case they come back.
pub data Entry { pair: Pair, used_codes: List<Code>, has_left: Bool = false }

// The trial's id and the cook's.
pub type EntryKey = (Text, Text)

// These leave out the cooks who have left. `tested` is by trial and change.
pub data EntryIndexes {
  trial: store.Index<Text>,
  cook: store.Index<Text>,
  tested: store.Index<(Text, Int)>,
}

pub EntryIndexes is store.Indexes<(Text, Text), Private<Entry>> {
  fn add_keys(edit self, key: (Text, Text), stored: Private<Entry>) {
    (trial_id, cook_id) = key
    entry = stored.read_for_index(@tested)
    if entry.has_left { return }
    @trial.add(trial_id)
    @cook.add(cook_id)
    @tested.add((trial_id, entry.pair.tested))
  }
}

pub data SavedRating { score: Score, note: Note }

pub type State {
  // By user id. Show these to others, and not email addresses.
  pub names: store.Table<Text, UserName> = store.Table(),
  pub trials: store.Table<Text, Trial, store.InMemory, TrialIndexes> = store.Table(),  // by id

  // By trial and cook, so a cook has one pair in a trial.
  pub entries: store.Table<(Text, Text), Private<Entry>, store.InMemory, EntryIndexes> =
    store.Table(),

  // By trial, cook and batch.
  pub ratings: store.Table<(Text, Text, Int), Private<SavedRating>> = store.Table(),

  // By a closed round's id, the round that its cooks were invited to. That may have been deleted.
  pub invited_to: store.Table<Text, Text> = store.Table(),
}

pub State is store.Tables

pub fn State.cook_count(self, trial_id: Str) -> Int {
  spec counted = @entries.rows_with(it => it.trial, trial_id)
  claim every key: EntryKey { counted.has(key) == (key.0 == trial_id and @is_cooking(key)) }
  claim result == min(@cook_keys(trial_id).size, 1 << 50) by {
    same_size(counted.keys(), @cook_keys(trial_id))
  }

  @entries.count_by(it => it.trial, trial_id)
}

pub fn State.testers(self, trial_id: Str, change_id: Int) -> List<EntryKey> {
  claim result == @tester_keys(trial_id, change_id)

  keys = @entries.all_with_key(it => it.tested, (trial_id, change_id)).keys()
  prove every key in keys { key.0 == trial_id and @change_tested(key) == change_id }
  prove every key: EntryKey {
    if key.0 == trial_id and @change_tested(key) == change_id { keys.has(key) }
  }

  proof same_keys(keys, @tester_keys(trial_id, change_id))
  keys
}

// The newest comes first.
pub fn State.trials_cooked_by(self, cook_id: Str) -> List<Text> {
  claim result == @cooked_keys(cook_id).map(key => key.0).reversed()

  keys = @entries.all_with_key(it => it.cook, cook_id).keys()
  prove every key in keys { key.1 == cook_id and @is_cooking(key) }
  prove every key: EntryKey {
    if key.1 == cook_id and @is_cooking(key) { keys.has(key) }
  }

  proof same_keys(keys, @cooked_keys(cook_id))
  keys.map(((trial_id, _)) => trial_id).reversed()
}

pub fn State.cook_ids(self, trial_id: Str) -> List<Text> {
  claim result == @cook_keys(trial_id).map(key => key.1)

  keys = @entries.all_with_key(it => it.trial, trial_id).keys()
  prove every key in keys { key.0 == trial_id and @is_cooking(key) }
  prove every key: EntryKey {
    if key.0 == trial_id and @is_cooking(key) { keys.has(key) }
  }

  prove keys.all_distinct(key => key)
  prove keys.strictly_sorted((a, b) => a < b)
  proof same_keys(keys, @cook_keys(trial_id))
  keys.map(((_, cook_id)) => cook_id)
}

pub fn State.cooks_testing(self, trial_id: Str, change_id: Int) -> Int {
  spec counted = @entries.rows_with(it => it.tested, (trial_id, change_id))
  claim result == min(counted.size(), 1 << 50)
  claim every key: EntryKey {
    counted.has(key) == (key.0 == trial_id and @change_tested(key) == change_id)
  }

  @entries.count_by(it => it.tested, (trial_id, change_id))
}

pub fn State.rated_count(self, trial_id: Str, cook_id: Str) -> Int {
  @ratings.count_under((trial_id, cook_id))
}

pub fn State.recent_trial_count(self, writer_id: Str, now: Moment) -> Int {
  ids = @trials.all_with_key(it => it.writer, writer_id).keys()
  ids.count(id => @trials.read(id, trial => trial.is_recent(now)) == true)
}

// This stays true even if they've all left.
pub fn State.has_had_cooks(self, trial_id: Str) -> Bool { @entries.count_under(trial_id) > 0 }

// It's 1 for a trial with no earlier rounds.
pub fn State.round_number(self, trial_id: Str) -> Int { origins(@trials, trial_id).size + 1 }

// The earlier rounds that a trial's changes bring pairs from, oldest first.
pub fn State.sources(self, trial_id: Str) -> List<Source> {
  brought_pairs.sources(origins(@trials, trial_id)).reversed()
}

// What a draft's origin becomes when it's saved with this plan.
pub fn State.revised_origin(self, origin: Origin?, plan: Plan) -> Origin? {
  link = try origin
  @trials.read(link.trial_id, last => link.revised_for(plan, last.plan))
    else panic("an earlier round is never deleted")
}

// What a cook brings to a trial from its earlier rounds, including those that they left.
pub fn State.history_before(self, trial_id: Str, cook: Reader) -> CookHistory {
  claim identical(result, CookHistory(@past_rounds(trial_id, cook.owner)))
  claim result.is_from(@past_rounds(trial_id, cook.owner))

  CookHistory(origins(@trials, trial_id).map(origin => {
    stored = @entries.get((origin.trial_id, cook.owner))
    PastRound {
      origin,
      ticks: stored?.read(cook)?.pair.ruled_out else [],
      completed: @completed_by(origin.trial_id, cook),
    }
  }))
}

// The change that a cook tests in a trial, if they've rated both batches.
fn State.completed_by(self, trial_id: Str, cook: Reader) -> Int? {
  claim result == @saved_tasting(trial_id, cook.owner)?.counts_for()

  stored = try @entries.get((trial_id, cook.owner))
  entry = try stored.read(cook)
  is_rated = entry.pair.codes().all(code => {
    @ratings.get((trial_id, cook.owner, code))?.owner == cook.owner
  })

  if is_rated and not entry.has_left { entry.pair.tested } else { none }
}

// The trial's origin, then that round's origin, and so on back to the first round.
fn origins(
  trials: store.Table<Text, Trial, store.InMemory, TrialIndexes>,
  trial_id: Str,
) -> List<Origin> {
  claim result.first() == trials.row(trial_id)?.origin
  claim every i in 0..result.size { result.get(i + 1) == trials.row(result[i].trial_id)?.origin }

  var found = List<Origin>(), id = Text(trial_id)
  while trials.read(id, trial => trial.origin) is some(some(origin)) {
    invariant id == (found.last()?.trial_id else trial_id)
    invariant found.is_empty() or found.first() == trials.row(trial_id)?.origin

    id = origin.trial_id
    found.push(origin)
  }

  found
}

pub const database = saved_state.Database<State>.new()

// Users sign in with an email address that they've shown is theirs. Their session is in a cookie.
pub const store_options: saved_state.Options = saved_state.Options {
  members: members.Options {
    token_transport: :cookie,
    names: :confirmed_emails,
    // So that an admin who leaves can be removed by another.
    top_role: Role.admin.rank(),
  },
}

pub State is saved_state.Stored {
  keeps_members = true
  keeps_jobs = true
  staff_role = Role.staff.rank()  // The lowest rank for an export that takes `Staff`.

  // This runs after every change, whichever mutation, job or sign-up made it. If a rule is broken,
  // nothing is saved.
  fn rules(before: State, after: State, edit tx: saved_state.Tx) {
    only_own_name =
      after.names.all_changes(before.names, (member_id, _, _) => member_id == tx.user_id)
    tx.guard_rule(
      "only staff can set someone else's name",
      only_own_name or tx.role >= Role.staff.rank(),
    )

    tx.guard_rule(
      "a writer can't add a trial beyond her limit",
      rules.new_trials_are_limited(before, after, tx.now),
    )

    kept_writers = tx.keeps_rule(
      "only its writer can change a trial, apart from closing it at its deadline",
      rules.only_writers_change_trials(before, after, tx.user_id, tx.now),
    )
    proved require kept_writers

    kept_closed =
      tx.keeps_rule("a closed trial never changes", rules.closed_trials_are_fixed(before, after))
    proved require kept_closed

    kept_wording = tx.keeps_rule(
      "a recipe is fixed once someone has volunteered",
      rules.dealt_plans_are_fixed(before, after),
    )
    proved require kept_wording

    kept_entered = tx.keeps_rule(
      "going back to a draft loses nothing that the writer entered",
      rules.drafts_keep_what_was_entered(before, after),
    )
    proved require kept_entered

    kept_finished =
      tx.keeps_rule("only a finished draft opens", rules.opened_plans_are_finished(before, after))
    proved require kept_finished

    kept_origins = tx.keeps_rule(
      "a round stays linked to the closed one that it was started from",
      rules.rounds_keep_their_origins(before, after),
    )
    proved require kept_origins

    kept_evidence = tx.keeps_rule(
      "a pair counts only for the wordings that it tested",
      rules.pairs_follow_their_wordings(before, after),
    )
    proved require kept_evidence

    kept_invitations = tx.keeps_rule(
      "a closed round's cooks are invited once, by the writer of an open round that follows it",
      rules.cooks_are_invited_once(before, after, tx.user_id, tx.now),
    )
    proved require kept_invitations

    kept_entries = tx.keeps_rule(
      "only its cook can change a pair, while someone else's trial is open",
      rules.only_cooks_change_entries(before, after, tx.user_id, tx.now),
    )
    proved require kept_entries

    stays_ruled_out = after.entries.all_changes(before.entries, (key, was, updated) => {
      reader = private_rows.read_as(key.1)
      rules.keeps_ruling_out(was?.read(reader), updated?.read(reader))
    })

    kept_ruled_out = tx.keeps_rule("a change that's ruled out stays ruled out", stays_ruled_out)
    proved require kept_ruled_out

    honors_past = after.entries.all_changes(before.entries, (key, _, updated) => {
      reader = private_rows.read_as(key.1)
      rules.honors(before.history_before(key.0, reader), updated?.read(reader))
    })

    kept_past =
      tx.keeps_rule("a cook never gets what they ruled out in an earlier round", honors_past)
    proved require kept_past

    is_first_test = after.entries.all_changes(before.entries, (key, was, updated) => {
      reader = private_rows.read_as(key.1)
      rules.tests_anew(
        before.history_before(key.0, reader),
        was?.read(reader),
        updated?.read(reader),
      )
    })

    kept_once = tx.keeps_rule("no cook counts twice for a change", is_first_test)
    proved require kept_once

    stays_dealt = after.entries.all_changes(before.entries, (key, was, updated) => {
      reader = private_rows.read_as(key.1)
      rules.keeps_pair(was?.read(reader), updated?.read(reader))
    })

    kept_pairs =
      tx.keeps_rule("a cook keeps their pair until they rule out part of it", stays_dealt)
    proved require kept_pairs

    fits_plan = after.entries.all_changes(before.entries, (key, was, updated) => {
      reader = private_rows.read_as(key.1)
      rules.is_dealt_from(after.trials.get(key.0), was?.read(reader), updated?.read(reader))
    })

    kept_changes = tx.keeps_rule("a pair has only its own trial's changes", fits_plan)
    proved require kept_changes

    kept_ratings = tx.keeps_rule(
      "only its cook can change a rating, while the trial is open",
      rules.only_cooks_change_ratings(before, after, tx.user_id, tx.now),
    )
    proved require kept_ratings

    rates_own_batch = after.ratings.all_changes(before.ratings, (key, _, updated) => {
      (trial_id, cook_id, code) = key
      stored = after.entries.get((trial_id, cook_id))
      updated is none or rules.holds_batch(stored?.read(private_rows.read_as(cook_id)), code)
    })

    kept_batches = tx.keeps_rule(
      "a rating belongs to the recipe that was rated",
      rates_own_batch and rules.changed_pairs_are_unrated(before, after),
    )
    proved require kept_batches
  }
}
