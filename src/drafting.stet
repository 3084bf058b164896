// What a writer does with a trial before it opens.
import calls { Edit, Seen }
import server/backend { Tx, User }
import ../share/plan { Line, Lines, Plan, Title, Wording }
import ../share/wordings { Wordings, wordings_in }
import ./access
import ./brought_pairs
import ./cookies
import ./evidence
import ./follow_up
import ./pasted
import ./state { State }
import ./trial { Origin, Trial, max_recent_trials }

export query plan_to_edit(user: User, db: State, id: Text) -> Plan {
  access.own_draft(db, user, id).plan
}

// A change that a draft tries again. It brings `pairs` for as long as it has these wordings.
pub data Retried { change_id: Int, pairs: Int, wordings: Wordings }

// Returns none if the draft has no earlier rounds.
export query retried_changes(user: User, db: State, id: Text) -> List<Retried>? {
  origin = try access.own_draft(db, user, id).origin
  (last, rounds) = access.counted(db, user, origin.trial_id)
  tastings = brought_pairs.pooled(rounds)
  origin.retried.map(it => Retried {
    change_id: it,
    pairs: if origin.could_continue(it) { evidence.pair_count(tastings, it) } else { 0 },
    wordings: wordings_in(last, it),
  })
}

// `ingredients` and `steps` have an item on each line. Returns the new draft's id.
export mutation start(
  edit db: State,
  edit tx: Tx,
  title: Title,
  ingredients: Text,
  steps: Text,
) -> Text {
  listed = read_lines(ingredients, "ingredients", first_id: 0)
  method = read_lines(steps, "steps", first_id: listed.size)
  add_draft(edit db, edit tx, Plan { title, ingredients: listed, steps: method })
}

export mutation start_from_example(edit db: State, edit tx: Tx) -> Text {
  add_draft(edit db, edit tx, cookies.example())
}

export mutation start_next_round(user: User, edit db: State, edit tx: Tx, id: Text) -> Text {
  claim if (old db).trials.row(id) is some(last)
      and last.stage is :closed(_)
      and last.writer_id == user.id
      and (old db).recent_trial_count(old tx.user_id, old tx.now) < max_recent_trials {
    succeeds
      and db.trials.row(result) is some(next)
      and next.stage is :draft
      and follow_up.follows_up(next.plan, last.plan, (old db).counted_tastings(id))
      and next.origin is some(origin)
      and follow_up.is_origin(origin, id, last.plan, (old db).counted_tastings(id), next.plan)
  } else {
    fails
  }

  plan = access.own_trial(db, user, id).plan
  tastings = brought_pairs.pooled(access.counted(db, user, id).1)
  next_plan = follow_up.next_round(plan, tastings)
  add_draft(edit db, edit tx, next_plan, origin: follow_up.origin(id, plan, tastings, next_plan))
}

export mutation save(user: User, edit db: State, id: Text, plan: Edit<Plan>) -> Plan {
  var trial = access.own_draft(db, user, id)
  trial.plan = plan.over(trial.plan)
  trial.origin = db.revised_origin(trial.origin, trial.plan)
  db.trials.put(id, trial)
  trial.plan
}

export mutation delete(user: User, edit db: State, id: Text, seen: Seen<Plan>) {
  seen.check_unchanged(access.own_draft(db, user, id).plan)
  db.trials.remove(id)
}

fn add_draft(edit db: State, edit tx: Tx, take plan: Plan, take origin: Origin? = none) -> Text {
  if db.recent_trial_count(tx.user_id, tx.now) >= max_recent_trials {
    fail calls.invalid(
      "You can have {max_recent_trials} trials at a time. Delete a draft, or close a trial and wait a day."
    )
  }

  id = tx.new_id()
  db.trials.insert(id, Trial { writer_id: tx.user_id, plan, origin })
  id
}

fn read_lines(text: Str, field: Str, first_id: Size) -> Lines {
  var lines = List<Line>()
  for index, item in pasted.items(text) {
    usual =
      Wording.of(item) else fail calls.invalid("Keep each line to 800 characters.", field: field)
    lines.push(Line { id: first_id + index, usual })
  }

  Lines.of(lines) else fail calls.invalid("Keep the list to 40 lines.", field: field)
}
