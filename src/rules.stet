// How the saved data may change. `State.rules` applies each of these to every change. It's the only
// code that may call those that look inside a cook's rows, which a claim in main.stet sees to.
import server/private_rows { Reader }
import ../share/wordings { wordings_in }
import ./readiness
import ./roles { Role }
import ./state { Entry, State }
import ./trial { Trial, max_recent_trials }

// ## Names

pub fn only_staff_name_others(before: State, after: State, user_id: Str, role: Int) -> Bool {
  after.names.all_changes(before.names, (member_id, _, _) => member_id == user_id)
    or role >= Role.staff.rank()
}

// ## Trials

pub fn new_trials_are_limited(before: State, after: State, now: Moment) -> Bool {
  after.trials.all_changes(before.trials, (_, was, updated) => {
    (none, some(added)) = (was, updated) else return true
    after.recent_trial_count(added.writer_id, now) <= max_recent_trials
  })
}

pub fn only_writers_change_trials(before: State, after: State, user_id: Str, now: Moment) -> Bool {
  after.trials.all_changes(before.trials, (_, was, updated) => {
    is_own = (was is none or was?.writer_id == user_id)
      and (updated is none or updated?.writer_id == user_id)
    is_own or is_closing_overdue(was, updated, now)
  })
}

fn is_closing_overdue(was: Trial?, updated: Trial?, now: Moment) -> Bool {
  (some(open), some(closed)) = (was, updated) else return false
  open.is_overdue(now)
    and closed.stage is :closed(_)
    and closed.writer_id == open.writer_id
    and closed.plan == open.plan
}

pub fn closed_trials_are_fixed(before: State, after: State) -> Bool {
  after.trials.all_old_rows(before.trials, trial => trial.stage is not :closed(_))
}

// A draft has no cooks, since they can only join an open trial, and this keeps that from going
// back.
pub fn dealt_plans_are_fixed(before: State, after: State) -> Bool {
  after.trials.all_changes(before.trials, (id, was, updated) => {
    earlier = was else return true
    if earlier.stage is :draft or not after.has_had_cooks(id) { return true }
    updated is some(trial)
      and trial.stage is not :draft
      and trial.plan == earlier.plan
      and trial.origin == earlier.origin
  })
}

// A new draft has no deadline, and only opening or rescheduling gives it one.
pub fn drafts_keep_what_was_entered(before: State, after: State) -> Bool {
  after.trials.all_changes(before.trials, (_, was, updated) => {
    trial = updated else return true
    if trial.stage is not :draft { return true }
    earlier = was else return trial.deadline() is none
    trial.deadline() == earlier.deadline()
      and (earlier.stage is :draft
        or (trial.plan == earlier.plan and trial.origin == earlier.origin))
  })
}

pub fn opened_plans_are_finished(before: State, after: State) -> Bool {
  after.trials.all_changes(before.trials, (_, was, updated) => {
    trial = updated else return true
    had_opened = was is some(earlier) and earlier.stage is not :draft and earlier.plan == trial.plan
    trial.stage is :draft or had_opened or readiness.problems(trial.plan).is_empty()
  })
}

// A closed trial never changes, so neither do a round's earlier rounds, and none leads back to it.
pub fn rounds_keep_their_origins(before: State, after: State) -> Bool {
  after.trials.all_changes(before.trials, (_, was, updated) => {
    trial = updated else return true
    if was is some(earlier) {
      return (trial.origin == earlier.origin and trial.plan.changes == earlier.plan.changes)
        or trial.origin == before.revised_origin(earlier.origin, trial.plan)
    }

    origin = trial.origin else return true
    before.trials.get(origin.trial_id)?.stage is some(:closed(_))
  })
}

pub fn pairs_follow_their_wordings(before: State, after: State) -> Bool {
  after.trials.all_changes(before.trials, (_, was, updated) => {
    (some(trial), some(origin)) = (updated, updated?.origin) else return true
    if was is some(earlier) and earlier.origin == origin and earlier.plan == trial.plan {
      return true
    }

    last = before.trials.get(origin.trial_id) else return false
    origin.continued_ids().all(
      id => origin.retried.has(id) and wordings_in(trial.plan, id) == wordings_in(last.plan, id)
    )
  })
}

pub fn cooks_are_invited_once(before: State, after: State, user_id: Str, now: Moment) -> Bool {
  after.invited_to.all_changes(before.invited_to, (last_id, was, updated) => {
    (none, some(id)) = (was, updated) else return false
    before.trials.get(id) is some(trial)
      and trial.is_running(now)
      and trial.writer_id == user_id
      and trial.origin?.trial_id == last_id
  })
}

// ## Pairs

pub fn only_cooks_change_entries(before: State, after: State, user_id: Str, now: Moment) -> Bool {
  after.entries.all_changes(before.entries, (key, _, updated) => {
    (trial_id, cook_id) = key
    cook_id == user_id and updated?.owner == user_id and may_cook(before, trial_id, user_id, now)
  })
}

fn may_cook(db: State, trial_id: Str, user_id: Str, now: Moment) -> Bool {
  db.trials.get(trial_id) is some(trial) and trial.is_running(now) and trial.writer_id != user_id
}

pub fn ticks_are_kept(before: State, after: State) -> Bool {
  all_entry_changes(before, after, (_, _, was, updated) => {
    earlier = was else return true
    updated is some(entry) and earlier.pair.ruled_out.all(id => entry.pair.ruled_out.has(id))
  })
}

// A cook can always hand their recipes back.
pub fn earlier_ticks_are_honored(before: State, after: State) -> Bool {
  all_entry_changes(before, after, (trial_id, cook, _, updated) => {
    entry = updated else return false
    history = before.history_before(trial_id, cook)
    entry.has_left
      or (history.adopted.is_empty() and history.ruled_out.all(id => entry.pair.ruled_out.has(id)))
  })
}

// A change that the cook goes on testing passed this when it was dealt.
pub fn no_cook_counts_twice(before: State, after: State) -> Bool {
  all_entry_changes(before, after, (trial_id, cook, was, updated) => {
    tested = updated?.pair.tested else return false
    was?.pair.tested == tested or not before.history_before(trial_id, cook).tested.has(tested)
  })
}

pub fn cooks_keep_their_pairs(before: State, after: State) -> Bool {
  all_entry_changes(before, after, (_, _, was, updated) => {
    earlier = was?.pair else return true
    pair = updated?.pair else return false
    pair.ruled_out.any(id => id == earlier.tested or earlier.shared.has(id))
      or (pair.tested == earlier.tested
        and pair.shared == earlier.shared
        and pair.usual_code == earlier.usual_code
        and pair.changed_code == earlier.changed_code)
  })
}

// A pair that the cook keeps passed this when it was dealt.
pub fn pairs_fit_their_plans(before: State, after: State) -> Bool {
  all_entry_changes(before, after, (trial_id, _, was, updated) => {
    (some(plan), some(pair)) = (after.trials.get(trial_id)?.plan, updated?.pair) else return false
    is_kept = was is some(earlier)
      and earlier.pair.tested == pair.tested
      and earlier.pair.shared == pair.shared
    is_kept or (plan.has_change(pair.tested) and pair.shared.all(id => plan.has_change(id)))
  })
}

// Tests each entry that changed, as its cook would read it. `holds` gets the trial's id, the cook,
// and the entry before and after.
fn all_entry_changes(
  before: State,
  after: State,
  holds: fn(Str, Reader, Entry?, Entry?) -> Bool,
) -> Bool {
  after.entries.all_changes(before.entries, (key, was, updated) => {
    (trial_id, cook_id) = key
    cook = private_rows.read_as(cook_id)
    holds(trial_id, cook, was?.read(cook), updated?.read(cook))
  })
}

// ## Ratings

pub fn only_cooks_change_ratings(before: State, after: State, user_id: Str, now: Moment) -> Bool {
  after.ratings.all_changes(before.ratings, (key, _, updated) => {
    (trial_id, cook_id, _) = key
    cook_id == user_id
      and (updated is none or updated?.owner == user_id)
      and may_cook(before, trial_id, user_id, now)
  })
}

// A rating is for a batch that its cook holds, and goes whenever their entry changes.
pub fn ratings_belong_to_their_batches(before: State, after: State) -> Bool {
  are_held = after.ratings.all_changes(before.ratings, (key, _, updated) => {
    (trial_id, cook_id, code) = key
    stored = after.entries.get((trial_id, cook_id))
    updated is none or holds_batch(stored?.read(private_rows.read_as(cook_id)), code)
  })

  are_held
    and after.entries.all_changes(
      before.entries,
      (key, _, _) => after.rated_count(key.0, key.1) == 0,
    )
}

fn holds_batch(entry: Entry?, code: Int) -> Bool {
  entry is some(held)
    and not held.has_left
    and (code == held.pair.usual_code or code == held.pair.changed_code)
}
