import ../share/rating { Score }

fn tasted(change_id: Int, usual: Score?, changed: Score?) -> Tasting {
  Tasting {
    change_id,
    usual: usual.map(score => Rating { score }),
    changed: changed.map(score => Rating { score }),
  }
}

// The effect of a change whose testers all gave the usual batch a 5.
fn effect_of(changed_scores: [Score]) -> Effect {
  effect(changed_scores.map(score => tasted(1, 5, score)), 1)
}

test "a harsh cook's gain beats a generous cook's loss" {
  tastings = [tasted(1, 2, 4), tasted(2, 9, 8)]
  expect effect(tastings, 1) == Effect { testers: 1, average: 2.00, verdict: :promising }
  expect effect(tastings, 2) == Effect { testers: 1, average: -1.00, verdict: :doubtful }
  expect most_promising(tastings, [1, 2, 3]) == [1]
}

test "two cooks' halves don't make a pair" {
  tastings = [tasted(1, 1, none), tasted(1, none, 9), tasted(1, none, none)]
  expect effect(tastings, 1) == Effect { testers: 0, average: none, verdict: :untested }
  expect most_promising(tastings, [1]).is_empty()
}

test "a tie is a result, and keeps the usual wording" {
  expect effect_of([7, 3, 5]) == Effect { testers: 3, average: 0.00, verdict: :no_difference }
  expect most_promising([tasted(1, 5, 5)], [1]).is_empty()
}

test "gains and losses are rounded alike" {
  expect effect_of([6, 6, 5]).average == 0.67 and effect_of([4, 4, 5]).average == -0.67
  expect effect_of([4, 5, 5, 5, 5, 5, 5, 5]).average == -0.13
}

test "a result is only clear when at least five cooks largely agree" {
  expect effect_of([9, 9, 9, 9]).verdict is :promising
  expect effect_of([6, 7, 7, 8, 6]).verdict is :helped
  expect effect_of([4, 3, 3, 2, 4]).verdict is :hurt
  expect effect_of([9, 9, 9, 9, 9, 1, 1]).verdict is :promising
}

test "it makes no difference how generous each cook is" (pairs: List<(Bool, Score, Score)>) {
  given =
    pairs.map(((is_first, usual, changed)) => tasted(if is_first { 1 } else { 2 }, usual, changed))
  generous = pairs.map(((is_first, usual, changed)) => {
    bonus = 9 - max(usual, changed)
    tasted(if is_first { 1 } else { 2 }, usual + bonus, changed + bonus)
  })

  expect effect(given, 1) == effect(generous.reversed(), 1)
}
