// Follows one cook through a trial's earlier rounds, to find what their ticks and pairs there mean
// for this one. brought_pairs.stet follows a change instead.
import ./trial { Origin }

// An earlier round, as the origin of the round after it, and what the cook ruled out there.
// `completed` is the change that they tested, if they rated both batches. In a list of these, the
// latest comes first.
pub data PastRound { origin: Origin, ticks: List<Int>, completed: Int? }

// `ruled_out` has the ids of this round's changes that the cook has already ruled out. `adopted`
// names those that they ruled out and that are now in the usual recipe. `tested` has the ids of
// those that have brought a pair of theirs.
pub data CookHistory { ruled_out: List<Int>, adopted: List<Text>, tested: List<Int> }

pub fn CookHistory.new(past: [PastRound]) -> CookHistory {
  claim result.is_from(past)

  retried = past.first()?.origin.retried else []
  continued = past.first()?.origin.continued_ids() else []
  var adopted = List<Text>()
  for age, round in past {
    invariant adopted.is_empty() != any later in 0..age { adopts_unwanted(past, later) }

    unwanted = round.origin.adopted.filter(
      change => round.ticks.has(change.id) or is_carried(past[age + 1..], change.id)
    )
    adopted.append(unwanted.map(change => Text(change.name)))
  }

  CookHistory {
    ruled_out: retried.filter(id => is_carried(past, id)),
    adopted,
    tested: continued.filter(id => brings_own_pair(past, id)),
  }
}

// This stops at the round where the change was added. Before that, its id meant something else.
fn is_carried(past: [PastRound], change_id: Int) -> Bool {
  claim result == was_ruled_out(past, change_id)

  for round in past {
    if not round.origin.retried.has(change_id) { return false }
    if round.ticks.has(change_id) { return true }
  }

  false
}

fn brings_own_pair(past: [PastRound], change_id: Int) -> Bool {
  claim result == was_tested(past, change_id)

  for round in past {
    if not round.origin.continues(change_id) { return false }
    if round.completed == change_id { return true }
  }

  false
}

pub spec fn CookHistory.is_from(self, past: [PastRound]) -> Bool {
  every id: Int { @ruled_out.has(id) == was_ruled_out(past, id) }
    and every id: Int { @tested.has(id) == was_tested(past, id) }
    and @adopted.is_empty() != is_barred(past)
}

// The cook ticked it in some round, and each round since has tried it again.
pub spec fn was_ruled_out(past: [PastRound], change_id: Int) -> Bool {
  opaque

  any age in 0..past.size {
    past[age].ticks.has(change_id)
      and every since in 0..=age { past[since].origin.retried.has(change_id) }
  }
}

// The cook completed a pair for it in some round, and each round since has kept its wordings.
pub spec fn was_tested(past: [PastRound], change_id: Int) -> Bool {
  opaque

  any age in 0..past.size {
    past[age].completed == change_id
      and every since in 0..=age { past[since].origin.continues(change_id) }
  }
}

pub spec fn is_barred(past: [PastRound]) -> Bool {
  opaque

  any age in 0..past.size { adopts_unwanted(past, age) }
}

// A change was adopted after that round, and the cook had ruled it out then or before.
spec fn adopts_unwanted(past: [PastRound], age: Int) -> Bool {
  round = past.get(age) else return false
  any change in round.origin.adopted {
    round.ticks.has(change.id) or was_ruled_out(past[age + 1..], change.id)
  }
}
