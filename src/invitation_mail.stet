// Tells the last round's cooks that another has opened.
import json { Json }
import server/jobs
import server/saved_state { Tx }
import ../share/direction { quoted }
import ./access
import ./cook_mail
import ./state { database, State }

data Letter { trial_id: Text, cook_id: Text }

Letter is Json { is_saved = true }

data Letters {}

Letters is jobs.Queue {
  name = "invitation_mail"
  Value = Letter
}

// Call this in the change that records the invitations, so that a crash can't lose or repeat them.
pub fn queue(edit tx: Tx, trial_id: Str, cook_ids: [Text]) {
  for cook_id in cook_ids {
    Letters {}.add(edit tx, trial_id, Letter { trial_id, cook_id })
  }
}

// Runs until the server stops.
pub fn send_queued() { Letters {}.run_calls(database, :one_peer, job => send(job)) }

fn send(job: jobs.Job<Letter>) {
  letter = job.value
  match fate(database.state(), letter, Clock.now()) {
    :sent(news) => {
      cook_mail.send(letter.cook_id, letter.trial_id, subject, news, job.idempotency_key)
    }
    :held => fail jobs.again_in(10m)
    :dropped => {}
  }
}

const subject = "Another round has opened"

type Fate = sent(news: Text) | held | dropped

// This is decided at each try, and not when the writer asks. So a late mail is still of use, and
// nothing that she's sent depends on who can volunteer. A mail waits out a draft, since she can't
// ask again once it has reopened.
fn fate(db: State, letter: Letter, now: Moment) -> Fate {
  claim (result is :sent(_)) == access.could_volunteer(db, letter.trial_id, letter.cook_id, now)

  // Of all that's saved, it has only the title and the round's number.
  claim if result is :sent(news) {
    db.trials.row(letter.trial_id) is some(saved)
      and news == announcement(saved.plan.title, db.round_number(letter.trial_id))
  }

  trial = db.trials.get(letter.trial_id) else return :dropped
  if trial.stage is :draft { return :held }
  if not access.could_volunteer(db, letter.trial_id, letter.cook_id, now) { return :dropped }
  :sent(announcement(trial.plan.title, db.round_number(letter.trial_id)))
}

fn announcement(title: Str, round: Int) -> Text {
  "Round {round} of {quoted(title)} has opened. You cooked in the last one, and are invited back:"
}
