// Works out what each change did. Cooks differ in their ovens and in how generously they score, so
// the only evidence is the difference between one cook's two batches.
import ../share/rating { Rating }

// One cook's pair: the change that it tests, and their ratings without that change and with it.
pub data Tasting { change_id: Int, usual: Rating?, changed: Rating? }

// It's positive if the cook preferred the change.
pub type Difference = Int where -8 <= it <= 8

pub type Points = Decimal(2)
pub type Verdict = helped | promising | no_difference | doubtful | hurt | untested
pub data Effect { testers: Int, average: Points?, verdict: Verdict }

pub fn Tasting.difference(self) -> Difference? { (try @changed).score - (try @usual).score }

// One for each completed pair that tests the change.
pub fn differences(tastings: [Tasting], change_id: Int) -> List<Difference> {
  claim result.size == tastings.count(tasting => is_evidence(tasting, change_id))
  claim result.sum() == tastings.sum(tasting => gain(tasting, change_id))

  var found = List<Difference>()
  for tasting in tastings {
    if tasting.change_id == change_id and tasting.difference() is some(difference) {
      found.push(difference)
    }
  }

  found
}

pub fn effect(tastings: [Tasting], change_id: Int) -> Effect {
  spec pairs = tastings.count(tasting => is_evidence(tasting, change_id))
  spec gained = tastings.sum(tasting => gain(tasting, change_id))
  claim result.testers == pairs
  claim (result.verdict is :untested) == (pairs == 0) and (result.average is none) == (pairs == 0)
  claim (result.verdict is :helped | :promising) == (pairs > 0 and gained > 0)

  // The average is within half a hundredth of the true one.
  claim if result.average is some(average) {
    -pairs <= 2 * (average.units * pairs - 100 * gained) <= pairs
  }

  found = differences(tastings, change_id)
  if found.is_empty() {
    return Effect { testers: 0, average: none, verdict: :untested }
  }

  total = found.sum()
  squares = found.sum(difference => difference * difference)
  Effect { testers: found.size, average: mean(total, found.size), verdict: judge(total, squares) }
}

// The changes whose testers preferred them, on average.
pub fn most_promising(tastings: [Tasting], change_ids: [Int]) -> List<Int> {
  claim every id in change_ids {
    result.has(id)
      == (tastings.count(tasting => is_evidence(tasting, id)) > 0
        and tastings.sum(tasting => gain(tasting, id)) > 0)
  }

  // Nobody is told to make a change that no cook liked better.
  claim every id in result {
    any tasting in tastings { gain(tasting, id) > 0 }
  }

  change_ids.filter(id => effect(tastings, id).verdict is :helped | :promising)
}

// Halves are rounded away from zero, so that a gain and an equal loss look equally large.
fn mean(total: Int, count: Int) -> Points {
  require count > 0

  hundredths = (200 * total.abs() + count) / (2 * count)
  Points.units(if total < 0 { -hundredths } else { hundredths })
}

// If a change did nothing, each difference would be as likely to have the other sign, and their
// total would stray from 0 by about the root of `squares`. A clear result is over twice that.
fn judge(total: Int, squares: Int) -> Verdict {
  is_clear = total * total > 4 * squares
  if total == 0 { return :no_difference }
  if total > 0 {
    return if is_clear { :helped } else { :promising }
  }

  if is_clear { :hurt } else { :doubtful }
}

spec fn is_evidence(tasting: Tasting, change_id: Int) -> Bool {
  tasting.change_id == change_id and tasting.usual is not none and tasting.changed is not none
}

spec fn gain(tasting: Tasting, change_id: Int) -> Int {
  if tasting.change_id == change_id
      and tasting.usual is some(usual)
      and tasting.changed is some(changed) {
    changed.score - usual.score
  } else {
    0
  }
}
