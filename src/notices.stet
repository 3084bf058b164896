// The trials that a user may list, and what they're told of each.
part of access

// What may be said of a trial to anyone who can see it. It has none of the recipe's wording.
pub data Notice {
  key id: Text,
  title: Text,
  round: Int,
  introduction: Text,
  writer: Text,
  changes: List<Change>,
  stage: Stage,
  cooks: Int,
  my_part: Part,
}

pub type Part = onlooker | writer | cook(rated: Int)

fn Notice.new(db: State, user: User, id: Str, trial: Trial) -> Notice {
  Notice {
    id,
    title: trial.plan.title,
    round: db.round_number(id),
    introduction: trial.plan.introduction,
    writer: account.name_of(db, trial.writer_id),
    changes: trial.plan.changes,
    stage: trial.stage,
    cooks: db.cook_count(id),
    my_part: part_in(db, user, id, trial),
  }
}

fn part_in(db: State, user: User, id: Str, trial: Trial) -> Part {
  if trial.writer_id == user.id { return :writer }
  if own_entry(db, user, id)?.has_left == false {
    :cook(db.rated_count(id, user.id))
  } else {
    :onlooker
  }
}

pub fn notice(db: State, user: User, id: Str) -> Notice {
  Notice(db, user, id, visible_trial(db, user, id))
}

// The trials that the user has a pair in, newest first.
pub fn cooked_by(db: State, user: User) -> List<Notice> {
  notices(db, user, db.trials_cooked_by(user.id))
}

// The user's own trials, newest first.
pub fn written_by(db: State, user: User) -> List<Notice> {
  notices(db, user, db.trials.all_with_key(it => it.writer, user.id).reversed().keys())
}

// The newest come first. `next` is the following page's cursor, if there is one.
pub data NoticePage { notices: List<Notice>, next: Text? }

const page_size = 24

pub fn open_trials(db: State, user: User, cursor: Str) -> NoticePage {
  newest_first = db.trials.all_by(it => it.opened).reversed()
  page = newest_first.page(cursor, page_size, (id, _) => id)
  NoticePage { notices: notices(db, user, page.items), next: page.next }
}

pub fn closed_trials(db: State, user: User, cursor: Str) -> NoticePage {
  newest_first = db.trials.all_by(it => it.closed).reversed()
  page = newest_first.page(cursor, page_size, (id, _) => id)
  NoticePage { notices: notices(db, user, page.items), next: page.next }
}

// This is a step apart from finding the ids, since a proof in privacy.stet can't follow a walk that
// reads the cooks' rows.
fn notices(db: State, user: User, ids: [Text]) -> List<Notice> {
  ids.map(
    id => db.trials.read(id, trial => Notice(db, user, id, trial))
      else panic("a listed trial exists")
  )
}
