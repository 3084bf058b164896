// Works out what each change did. Cooks differ in their ovens and in how generously they score, so
// the only evidence is the difference between one cook's two batches.
import ../share/rating { Rating }

// One cook's pair: the change that it tests, and their ratings without that change and with it.
pub data Tasting { change_id: Int, usual: Rating?, changed: Rating? }

// It's positive if the cook preferred the change.
pub type Difference = Int where -8 <= it <= 8

pub type Points = Decimal(2)
pub type Verdict = helped | promising | no_difference | doubtful | hurt | untested
pub data Effect { testers: Int, average: Points?, verdict: Verdict }

pub fn Tasting.difference(self) -> Difference? { (try @changed).score - (try @usual).score }

// One for each completed pair that tests the change.
pub fn differences(tastings: [Tasting], change_id: Int) -> List<Difference> {
  claim result.size == tastings.count(tasting => is_evidence(tasting, change_id))
  claim result.sum() == tastings.sum(tasting => gain(tasting, change_id))
  claim result == gains(tastings, change_id)

  var found = List<Difference>()
  for tasting in tastings {
    if tasting.change_id == change_id and tasting.difference() is some(difference) {
      found.push(difference)
    }
  }

  found
}

pub fn pair_count(tastings: [Tasting], change_id: Int) -> Size {
  claim result == gains(tastings, change_id).size

  differences(tastings, change_id).size
}

pub fn effect(tastings: [Tasting], change_id: Int) -> Effect {
  claim result.is_of(tastings, change_id)

  // However much they agree, a few cooks can't settle a change.
  claim if result.verdict is :helped | :hurt { result.testers >= 5 }

  found = differences(tastings, change_id)
  if found.is_empty() {
    return Effect { testers: 0, average: none, verdict: :untested }
  }

  total = found.sum()
  squares = found.sum(difference => difference * difference)
  proof few_are_never_clear(gains(tastings, change_id))
  Effect { testers: found.size, average: mean(total, found.size), verdict: judge(total, squares) }
}

// The changes whose testers preferred them, on average.
pub fn most_promising(tastings: [Tasting], change_ids: [Int]) -> List<Int> {
  claim result == change_ids.filter(id => came_out_ahead(tastings, id))

  // Nobody is told to make a change that no cook liked better.
  claim every id in result {
    any tasting in tastings { gain(tasting, id) > 0 }
  }

  change_ids.filter(id => effect(tastings, id).verdict is :helped | :promising)
}

// Halves are rounded away from zero, so that a gain and an equal loss look equally large.
fn mean(total: Int, count: Int) -> Points {
  require count > 0

  hundredths = (200 * total.abs() + count) / (2 * count)
  Points.units(if total < 0 { -hundredths } else { hundredths })
}

// If a change did nothing, each difference would be as likely to have the other sign, and their
// total would stray from 0 by about the root of `squares`. A clear result is over twice that.
fn judge(total: Int, squares: Int) -> Verdict {
  is_clear = total * total > 4 * squares
  if total == 0 { return :no_difference }
  if total > 0 {
    return if is_clear { :helped } else { :promising }
  }

  if is_clear { :hurt } else { :doubtful }
}

pub spec fn Effect.is_of(self, tastings: [Tasting], change_id: Int) -> Bool {
  pairs = tastings.count(tasting => is_evidence(tasting, change_id))
  gained = tastings.sum(tasting => gain(tasting, change_id))
  @testers == pairs and @verdict == verdict_on(tastings, change_id) and match @average {
    none => pairs == 0
    // It's within half a hundredth of the true one.
    some(average) => pairs > 0 and -pairs <= 2 * (average.units * pairs - 100 * gained) <= pairs
  }
}

pub spec fn verdict_on(tastings: [Tasting], change_id: Int) -> Verdict {
  gained = tastings.sum(tasting => gain(tasting, change_id))
  is_clear = gained * gained > 4 * gains(tastings, change_id).sum(points => points * points)
  if tastings.count(tasting => is_evidence(tasting, change_id)) == 0 { return :untested }
  if is_clear and gained > 0 { return :helped }
  if is_clear and gained < 0 { return :hurt }
  if gained > 0 { :promising } else if gained < 0 { :doubtful } else { :no_difference }
}

pub spec fn came_out_ahead(tastings: [Tasting], change_id: Int) -> Bool {
  tastings.count(tasting => is_evidence(tasting, change_id)) > 0
    and tastings.sum(tasting => gain(tasting, change_id)) > 0
}

pub spec fn gains(tastings: [Tasting], change_id: Int) -> List<Int> {
  tastings
    .filter(tasting => is_evidence(tasting, change_id))
    .map(tasting => gain(tasting, change_id))
}

pub spec fn Tasting.counts_for(self) -> Int? {
  if is_evidence(self, @change_id) { @change_id } else { none }
}

spec fn is_evidence(tasting: Tasting, change_id: Int) -> Bool {
  tasting.change_id == change_id and tasting.usual is not none and tasting.changed is not none
}

spec fn gain(tasting: Tasting, change_id: Int) -> Int {
  if tasting.change_id == change_id
      and tasting.usual is some(usual)
      and tasting.changed is some(changed) {
    changed.score - usual.score
  } else {
    0
  }
}

proof fn few_are_never_clear(points: [Int]) {
  claim if points.size <= 4 { points.sum() * points.sum() <= 4 * points.sum(it => it * it) }

  if points.size <= 4 {
    (a, b, c, d) =
      (points.get(0) else 0, points.get(1) else 0, points.get(2) else 0, points.get(3) else 0)
    prove points.sum() == a + b + c + d by { cases points.size }
    prove points.sum(it => it * it) == a * a + b * b + c * c + d * d by { cases points.size }
    square_of_sum(a, b)
    square_of_sum(c, d)
    square_of_sum(a + b, c + d)
  }
}

proof fn square_of_sum(a: Int, b: Int) { claim (a + b) * (a + b) <= 2 * (a * a + b * b) }
