// How the saved data may change. `State.rules` applies each of these to every change.
import ./state { State }
import ./trial { Trial }

pub fn only_writers_change_trials(before: State, after: State, user_id: Str, now: Moment) -> Bool {
  after.trials.all_changes(before.trials, (_, was, updated) => {
    is_own = (was is none or was?.writer_id == user_id)
      and (updated is none or updated?.writer_id == user_id)
    is_own or is_closing_overdue(was, updated, now)
  })
}

fn is_closing_overdue(was: Trial?, updated: Trial?, now: Moment) -> Bool {
  (some(open), some(closed)) = (was, updated) else return false
  open.is_overdue(now)
    and closed.stage is :closed(_)
    and closed.writer_id == open.writer_id
    and closed.plan == open.plan
}

pub fn closed_trials_are_fixed(before: State, after: State) -> Bool {
  after.trials.all_old_rows(before.trials, trial => trial.stage is not :closed(_))
}
