// How a writer opens a trial, and how it closes.
import calls { Edit, Seen }
import server/backend { Tx, User }
import server/jobs
import server/saved_state
import ../share/closing { Loss }
import ../share/plan { Plan }
import ./access
import ./progress { Progress }
import ./readiness
import ./results_mail
import ./state { database, State }
import ./trial { Trial }

pub data Schedule { deadline: Moment? }

export mutation open(
  user: User,
  edit db: State,
  edit tx: Tx,
  id: Text,
  seen: Seen<Plan>,
  deadline: Moment?,
) {
  var trial = access.own_draft(db, user, id)
  seen.check_unchanged(trial.plan)
  if readiness.problems(trial.plan).first() is some(problem) { fail calls.invalid(problem) }
  check_is_ahead(deadline, tx.now)
  trial.stage = :open(tx.now, deadline)
  trial.draft_deadline = none
  db.trials.put(id, trial)
}

export mutation reschedule(
  user: User,
  edit db: State,
  edit tx: Tx,
  id: Text,
  change: Edit<Schedule>,
) -> Schedule {
  var trial = access.own_running_trial(db, user, id, tx.now)
  :open(since, deadline) = trial.stage else panic("a running trial is open")
  schedule = change.over(Schedule { deadline })
  check_is_ahead(schedule.deadline, tx.now)
  trial.stage = :open(since, schedule.deadline)
  db.trials.put(id, trial)
  schedule
}

export mutation return_to_draft(user: User, edit db: State, edit tx: Tx, id: Text) {
  var trial = access.own_running_trial(db, user, id, tx.now)
  if db.has_had_cooks(id) {
    fail calls.invalid("Someone has volunteered, so the recipe is fixed.")
  }

  trial.draft_deadline = trial.deadline()
  trial.stage = :draft
  db.trials.put(id, trial)
}

// `accepted` is what the writer was warned of. With none, the trial closes whatever that costs.
export mutation close(user: User, edit db: State, edit tx: Tx, id: Text, accepted: Loss? = none) {
  claim if succeeds { db.trials.row(id)?.stage is some(:closed(_)) }
  claim if succeeds and accepted is some(loss) { loses_at_most(loss, old db, id) }

  trial = access.own_running_trial(db, user, id, tx.now)
  if accepted is some(loss) { check_covers(loss, Progress(db, user, id)) }
  save_closed(edit db, edit tx, id, trial, tx.now)
}

fn check_covers(accepted: Loss, progress: Progress) {
  claim succeeds
    == (progress.cooks.count(cook => cook.rated < 2) <= accepted.unfinished
      and every change in progress.changes {
        change.brought + change.completed != 0 or accepted.untested.has(change.id)
      })

  if not accepted.covers(Loss(progress.changes, progress.cooks)) {
    fail calls.invalid(
      "A cook has just joined or left, so the trial is still open. Please look again."
    )
  }
}

fn check_is_ahead(deadline: Moment?, now: Moment) {
  if deadline is some(time) and time <= now {
    fail calls.invalid("That time has already passed.", field: "deadline")
  }
}

// Runs until the server stops.
pub fn close_at_deadlines() {
  jobs.when_due(database, db => db.trials.times(it => it.deadline), close_if_overdue)
}

fn close_if_overdue(edit db: State, edit tx: saved_state.Tx, id: Str) {
  trial = db.trials.get(id) else return
  :open(_, some(deadline)) = trial.stage else return
  if deadline <= tx.now { save_closed(edit db, edit tx, id, trial, deadline) }
}

fn save_closed(edit db: State, edit tx: saved_state.Tx, id: Str, take trial: Trial, at: Moment) {
  results_mail.queue_for_cooks(db, edit tx, id, trial.plan.title)
  trial.stage = :closed(at)
  db.trials.put(id, trial)
}

spec fn loses_at_most(loss: Loss, db: State, id: Str) -> Bool {
  plan = db.trials.row(id)?.plan else return false
  db.cook_ids(id).count(cook_id => db.rated_count(id, cook_id) < 2) <= loss.unfinished
    and every change in plan.changes {
      loss.untested.has(change.id)
        or db.pairs_brought(id, change.id) > 0
        or any key in db.tester_keys(id, change.id) { db.rated_count(id, key.1) == 2 }
    }
}
