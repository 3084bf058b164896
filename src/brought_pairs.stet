// Follows a trial's changes through its earlier rounds, to find the pairs that they bring.
// cook_history.stet follows a cook instead.
import ./evidence { Tasting }
import ./trial { Origin }

// An earlier round, and the changes that bring their pairs from it.
pub data Source { number: Int, trial_id: Text, change_ids: List<Int> }

// In both lists the latest round comes first. This stops once no change reaches any further back.
pub fn sources(origins: [Origin]) -> List<Source> {
  claim result.size <= origins.size and every age, source in result { source.is_at(age, origins) }
  claim every age in result.size..origins.size {
    every id: Int { not reaches(origins, age, id) }
  }

  var found = List<Source>()
  var change_ids: List<Int> = origins.first()?.continued_ids() else []
  for age, origin in origins {
    invariant every id: Int { change_ids.has(id) == reaches(origins, max(age - 1, 0), id) }

    change_ids = change_ids.filter(id => origin.continues(id))
    if change_ids.is_empty() { break }
    found.push(Source { number: origins.size - age, trial_id: origin.trial_id, change_ids })
  }

  found
}

// Those of one round's tastings that a trial counts.
pub data CountedRound { number: Int, trial_id: Text, tastings: List<Tasting> }

pub fn pooled(rounds: [CountedRound]) -> List<Tasting> { rounds.flat_map(round => round.tastings) }

spec fn Source.is_at(self, age: Int, origins: [Origin]) -> Bool {
  origins.get(age)?.trial_id == @trial_id
    and @number == origins.size - age
    and every id: Int { @change_ids.has(id) == reaches(origins, age, id) }
}

// Each round since that one has tried the change again, with the same wordings.
pub spec fn reaches(origins: [Origin], age: Int, change_id: Int) -> Bool {
  age < origins.size and every since in 0..=age { origins[since].continues(change_id) }
}
