// Who may see and do what. Queries and mutations get their rows from these functions, and don't
// test the user themselves.
import calls
import server/backend { User }
import ../share/plan { Change }
import ./account
import ./state { State }
import ./trial { Stage, Trial }

// What may be said of a trial to anyone who can see it. It has none of the recipe's wording.
pub data Notice {
  key id: Text,
  title: Text,
  introduction: Text,
  writer: Text,
  changes: List<Change>,
  stage: Stage,
  my_part: Part,
}

pub type Part = onlooker | writer

fn Notice.new(db: State, user: User, id: Str, trial: Trial) -> Notice {
  Notice {
    id,
    title: trial.plan.title,
    introduction: trial.plan.introduction,
    writer: account.name_of(db, trial.writer_id),
    changes: trial.plan.changes,
    stage: trial.stage,
    my_part: if trial.writer_id == user.id { :writer } else { :onlooker },
  }
}

fn visible_trial(db: State, user: User, id: Str) -> Trial {
  if db.trials.get(id) is some(trial)
      and (trial.stage is not :draft or trial.writer_id == user.id) {
    return trial
  }

  fail calls.not_found("There's no such trial. Its writer may have taken it down.")
}

pub fn notice(db: State, user: User, id: Str) -> Notice {
  Notice(db, user, id, visible_trial(db, user, id))
}

// The whole trial, with both wordings of every line.
pub fn own_trial(db: State, user: User, id: Str) -> Trial {
  claim if succeeds { result.writer_id == user.id }

  trial = visible_trial(db, user, id)
  if trial.writer_id != user.id { fail calls.forbidden("Only the trial's writer can do that.") }
  trial
}

pub fn own_draft(db: State, user: User, id: Str) -> Trial {
  trial = own_trial(db, user, id)
  if trial.stage is not :draft { fail calls.invalid("This trial isn't a draft any more.") }
  trial
}

pub fn own_running_trial(db: State, user: User, id: Str, now: Moment) -> Trial {
  trial = own_trial(db, user, id)
  check_is_running(trial, now)
  trial
}

fn check_is_running(trial: Trial, now: Moment) {
  if trial.stage is :draft { fail calls.invalid("This trial hasn't opened yet.") }
  if not trial.is_running(now) { fail calls.invalid("This trial has closed.") }
}

// The user's own trials, newest first.
pub fn written_by(db: State, user: User) -> List<Notice> {
  own = db.trials.all_with_key(it => it.writer, user.id).reversed()
  own.map(row => Notice(db, user, row.key(), row.value()))
}

// The newest come first. `next` is the following page's cursor, if there is one.
pub data NoticePage { notices: List<Notice>, next: Text? }

const page_size = 24

pub fn open_trials(db: State, user: User, cursor: Str) -> NoticePage {
  newest_first = db.trials.all_by(it => it.opened).reversed()
  page = newest_first.page(cursor, page_size, (id, trial) => Notice(db, user, id, trial))
  NoticePage { notices: page.items, next: page.next }
}

pub fn closed_trials(db: State, user: User, cursor: Str) -> NoticePage {
  newest_first = db.trials.all_by(it => it.closed).reversed()
  page = newest_first.page(cursor, page_size, (id, trial) => Notice(db, user, id, trial))
  NoticePage { notices: page.items, next: page.next }
}
