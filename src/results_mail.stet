// Tells cooks that a trial has closed, which may be weeks after they baked.
import json { Json }
import server/jobs
import server/saved_state { Tx }
import ../share/direction { quoted }
import ./cook_mail
import ./state { database, State }

data Letter { trial_id: Text, title: Text, cook_id: Text }

Letter is Json { is_saved = true }

data Letters {}

Letters is jobs.Queue {
  name = "results_mail"
  Value = Letter
}

// Call this in the change that closes the trial, so that a crash can't lose the mail.
pub fn queue_for_cooks(db: State, edit tx: Tx, trial_id: Str, title: Str) {
  for cook_id in db.cook_ids(trial_id) {
    Letters {}.add(edit tx, trial_id, Letter { trial_id, title, cook_id })
  }
}

// Runs until the server stops.
pub fn send_queued() { Letters {}.run_calls(database, :one_peer, job => send(job)) }

fn send(job: jobs.Job<Letter>) {
  letter = job.value
  news = "{quoted(letter.title)} has closed. See which batch was which, and what helped:"
  cook_mail.send(letter.cook_id, letter.trial_id, "The results are in", news, job.idempotency_key)
}
