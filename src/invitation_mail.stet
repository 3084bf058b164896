// Tells the last round's cooks that another has opened.
import json { Json }
import server/jobs
import server/saved_state { Tx }
import ./cook_mail
import ./state { database }

data Letter { trial_id: Text, cook_id: Text }

Letter is Json { is_saved = true }

data Letters {}

Letters is jobs.Queue {
  name = "invitation_mail"
  Value = Letter
}

// Call this in the change that records the invitations, so that a crash can't lose or repeat them.
pub fn queue(edit tx: Tx, trial_id: Str, cook_ids: [Text]) {
  for cook_id in cook_ids { Letters {}.add(edit tx, trial_id, Letter { trial_id, cook_id }) }
}

// Runs until the server stops.
pub fn send_queued() { Letters {}.run_calls(database, :one_peer, job => send(job)) }

fn send(job: jobs.Job<Letter>) {
  letter = job.value
  title = database.state().trials.get(letter.trial_id)?.plan.title else return
  news = announcement(title, database.state().round_number(letter.trial_id))
  cook_mail.send(letter.cook_id, letter.trial_id, subject, news, job.idempotency_key)
}

const subject = "Another round has opened"

fn announcement(title: Str, round: Int) -> Text {
  "Round {round} of “{title}” has opened. You cooked in the last one, and are invited back:"
}
