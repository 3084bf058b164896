// A trial has one address. What it shows depends on who is asking, and on the trial's stage.
import json { Json }
import server/backend { User }
import ../share/plan { Plan }
import ./access { Batch, Notice }
import ./cook_history
import ./progress { Progress }
import ./readiness
import ./results { Results }
import ./state { State }

pub data TrialPage { notice: Notice, content: Content }

pub type Content =
  | draft(plan: Plan, deadline: Moment?, problems: List<Text>)
  | running(plan: Plan, progress: Progress)
  | volunteering(already_ruled_out: List<Int>, already_tested: List<Int>)
  | barred(adopted: List<Text>)
  | cooking(batches: List<Batch>)
  | closed(results: Results)

// Replies keep the name that pages already know. Elsewhere, an invitation is the mail to the last
// round's cooks.
pub Content is Json { volunteering as "invitation" }

export query get(user: User, db: State, id: Text) -> TrialPage {
  claim if succeeds and result.content is :cooking(batches) {
    access.are_batches_of(batches, db, id, user.id)
  }

  // Until closing, a cook is sent their batches.
  claim if db.trials.row(id) is some(trial)
      and trial.stage is :open(_, _)
      and trial.writer_id != user.id
      and db.held_pair(id, user.id) is not none {
    succeeds and result.content is :cooking(_)
  }

  // Anyone else is told if they can't volunteer, and otherwise just what they've ruled out and
  // tested so far.
  claim if db.trials.row(id) is some(trial)
      and trial.stage is :open(_, _)
      and trial.writer_id != user.id
      and db.held_pair(id, user.id) is none {
    succeeds and is_for_onlooker(result.content, db, id, user.id)
  }

  // Everyone is sent the results of a closed trial, and of no other.
  claim if db.trials.row(id) is some(trial) and trial.stage is :closed(_) {
    succeeds
      and result.content is :closed(shown)
      and shown.are_of(trial.plan, db.counted_rounds(id))
      and shown.finishers == db.saved_tastings(id).count(it => it.counts_for() is not none)
  } else {
    if succeeds { result.content is not :closed(_) }
  }

  claim if succeeds and result.content is :closed(shown) and shown.own_pair is some(told) {
    told.is_of(db, id, user.id)
  }

  // A writer is sent her draft with the deadline that it has kept.
  claim if db.trials.row(id) is some(trial)
      and trial.stage is :draft
      and trial.writer_id == user.id {
    succeeds
      and result.content is :draft(plan, deadline, _)
      and plan == trial.plan
      and deadline == trial.draft_deadline
  }

  // Only the writer is sent both wordings before closing, or anything at all of a draft.
  claim if succeeds {
    db.trials.row(id) is some(trial)
      and if trial.writer_id != user.id {
        trial.stage is not :draft and result.content is not :draft(_, _, _) | :running(_, _)
      }
  }

  notice = access.notice(db, user, id)
  content: Content = match (notice.stage, notice.my_part) {
    (:draft, _) => {
      draft = access.own_draft(db, user, id)
      :draft(draft.plan, draft.deadline(), readiness.problems(draft.plan))
    }
    (:open(_, _), :writer) => :running(access.own_trial(db, user, id).plan, Progress(db, user, id))
    (:open(_, _), :cook(_)) => :cooking(access.own_batches(db, user, id))
    (:open(_, _), :onlooker) => for_onlooker(db, user, id)
    (:closed(_), _) => :closed(Results(db, user, id))
  }

  TrialPage { notice, content }
}

fn for_onlooker(db: State, user: User, id: Str) -> Content {
  standing = access.own_standing(db, user, id)
  if standing.is_barred() { return :barred(standing.history.adopted) }
  :volunteering(standing.ruled_out(), standing.history.tested)
}

spec fn is_for_onlooker(content: Content, db: State, id: Str, cook_id: Str) -> Bool {
  past = db.past_rounds(id, cook_id)
  if cook_history.is_barred(past) { return content is :barred(_) }
  ticks = db.saved_entry(id, cook_id)?.pair.ruled_out else []
  content is :volunteering(locked, marked) and every change_id: Int {
    locked.has(change_id) == (ticks.has(change_id) or cook_history.was_ruled_out(past, change_id))
      and marked.has(change_id) == cook_history.was_tested(past, change_id)
  }
}
