// A trial as it's saved, and the stages that it goes through.
import ../share/plan { Change, Plan }
import ../share/wordings { wordings_in }

pub type Stage = draft | open(since: Moment, deadline: Moment?) | closed(at: Moment)

// The round that a trial was started from, and what became of that round's changes. `retried` has
// the ids of those that this trial still has, and `adopted` has those that are in its usual recipe.
// `continued` has those of `retried` that are still worded as they were, and so bring their pairs.
// It's none in a round that was started before the app carried pairs, which never brings any. Only
// the methods below know that, so read it through them.
pub data Origin {
  trial_id: Text,
  retried: List<Int>,
  adopted: List<Change>,
  continued: List<Int>? = none,
}

// `draft_deadline` is the one that a draft had when it was last open. It closes nothing.
pub data Trial {
  writer_id: Text,
  plan: Plan,
  stage: Stage = :draft,
  origin: Origin? = none,
  draft_deadline: Moment? = none,
}

pub fn Origin.continued_ids(self) -> List<Int> {
  // A rule and the walks through earlier rounds all call this, so only this would notice a mistake.
  claim every id: Int { result.has(id) == @continues(id) }

  @continued else []
}

pub fn Origin.continues(self, change_id: Int) -> Bool {
  @continued is some(ids) and ids.has(change_id)
}

// Whether the change would bring its pairs, if it were worded as it was.
pub fn Origin.could_continue(self, change_id: Int) -> Bool {
  @continued is not none and @retried.has(change_id)
}

// The origin of a draft that's saved as `plan`, where `last` is the plan of the round before. A
// change that's removed is gone for good, so one that later takes its id is a new one. One that's
// reworded has only lost its pairs until the wording is put back.
pub fn Origin.revised_for(self, plan: Plan, last: Plan) -> Origin {
  claim result.trial_id == @trial_id and result.adopted == @adopted
  claim every id: Int {
    result.retried.has(id) == (@retried.has(id) and plan.has_change(id))
  }

  claim (result.continued is none) == (@continued is none)
  claim every id: Int {
    result.continues(id)
      == (@continued is not none
        and result.retried.has(id)
        and wordings_in(plan, id) == wordings_in(last, id))
  }

  retried = @retried.filter(id => plan.has_change(id))
  continued =
    @continued.map(_ => retried.filter(id => wordings_in(plan, id) == wordings_in(last, id)))
  Origin { ..copy self, retried, continued }
}

// The deadline that the writer last gave a trial that hasn't closed.
pub fn Trial.deadline(self) -> Moment? {
  // A rule and `return_to_draft` both call this, so only these would notice a mistake in it.
  claim if @stage is :open(_, deadline) { result == deadline }
  claim if @stage is :draft { result == @draft_deadline }

  match @stage {
    :draft => @draft_deadline
    :open(_, deadline) => deadline
    :closed(_) => none
  }
}

// A trial that's past its deadline stays :open until the job that closes it has run. In that gap it
// takes no ratings, and shows no results either.
pub fn Trial.is_overdue(self, now: Moment) -> Bool {
  @stage is :open(_, some(deadline)) and deadline <= now
}

pub fn Trial.is_running(self, now: Moment) -> Bool {
  // The rules and the mutations both call this, so only this claim would notice a mistake in it.
  claim result == match @stage {
    :open(_, none) => true
    :open(_, some(deadline)) => now < deadline
    :draft | :closed(_) => false
  }

  @stage is :open(_, _) and not @is_overdue(now)
}

// A plan can take half a megabyte of memory, and a closed one is kept for good. This limits what
// one account can add in a day.
pub const max_recent_trials = 100

pub fn Trial.is_recent(self, now: Moment) -> Bool {
  :closed(at) = @stage else return true
  now < at + 24h
}
