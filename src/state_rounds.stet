// The walk back through a trial's earlier rounds.
part of state

// It's 1 for a trial with no earlier rounds.
pub fn State.round_number(self, trial_id: Str) -> Int { origins(@trials, trial_id).size + 1 }

// The earlier rounds that a trial's changes bring pairs from, oldest first.
pub fn State.sources(self, trial_id: Str) -> List<Source> {
  brought_pairs.sources(origins(@trials, trial_id)).reversed()
}

// What a draft's origin becomes when it's saved with this plan.
pub fn State.revised_origin(self, origin: Origin?, plan: Plan) -> Origin? {
  link = try origin
  @trials.read(link.trial_id, last => link.revised_for(plan, last.plan))
    else panic("an earlier round is never deleted")
}

pub fn State.standing_in(self, trial_id: Str, cook: Reader) -> Standing {
  Standing { ticks: @ticks_by(trial_id, cook), history: @history_before(trial_id, cook) }
}

// What a cook brings to a trial from its earlier rounds, including those that they left.
pub fn State.history_before(self, trial_id: Str, cook: Reader) -> CookHistory {
  claim identical(result, CookHistory(@past_rounds(trial_id, cook.owner)))
  claim result.is_from(@past_rounds(trial_id, cook.owner))

  CookHistory(origins(@trials, trial_id).map(origin => PastRound {
    origin,
    ticks: @ticks_by(origin.trial_id, cook),
    completed: @completed_by(origin.trial_id, cook),
  }))
}

fn State.ticks_by(self, trial_id: Str, cook: Reader) -> List<Int> {
  stored = @entries.get((trial_id, cook.owner))
  stored?.read(cook)?.pair.ruled_out else []
}

// The change that a cook tests in a trial, if they've rated both batches.
fn State.completed_by(self, trial_id: Str, cook: Reader) -> Int? {
  claim result == @saved_tasting(trial_id, cook.owner)?.counts_for()

  stored = try @entries.get((trial_id, cook.owner))
  entry = try stored.read(cook)
  is_rated = entry.pair.codes().all(code => {
    @ratings.get((trial_id, cook.owner, code))?.owner == cook.owner
  })

  if is_rated and not entry.has_left { entry.pair.tested } else { none }
}

// The trial's origin, then that round's origin, and so on back to the first round.
fn origins(
  trials: store.Table<Text, Trial, store.InMemory, TrialIndexes>,
  trial_id: Str,
) -> List<Origin> {
  claim result.first() == trials.row(trial_id)?.origin
  claim every i in 0..result.size { result.get(i + 1) == trials.row(result[i].trial_id)?.origin }

  var found = List<Origin>(), id = Text(trial_id)
  while trials.read(id, trial => trial.origin) is some(some(origin)) {
    invariant id == (found.last()?.trial_id else trial_id)
    invariant found.is_empty() or found.first() == trials.row(trial_id)?.origin

    id = origin.trial_id
    found.push(origin)
  }

  found
}
