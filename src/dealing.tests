fn loads_of(cooks: [Int]) -> List<Load> {
  List.filled_by(cooks.size, change_id => Load { change_id, coverage: cooks[change_id] })
}

test "cooks are spread evenly over the changes" (seed: Int) {
  var rng = random.new(seed), cooks = [0, 0, 0]
  for _ in 0..12 {
    cooks[(deal(loads_of(cooks), [], [], edit rng) else never).tested] += 1
  }

  expect cooks == [4, 4, 4]
}

test "a change that's ruled out isn't dealt, however much it needs a tester" (seed: Int) {
  var rng = random.new(seed)
  pair = deal(loads_of([0, 7, 5]), [0], [], edit rng) else never
  expect pair.tested == 2 and pair.codes().all(code => not pair.mix(code).has(0))
  expect deal(loads_of([0, 7, 5]), [2, 0, 1], [], edit rng) is none
  expect deal([], [], [], edit rng) is none
}

test "a change that the cook has tested is never tested again, but may be in both batches" {
  var rng = random.new(1), loads = loads_of([0, 7, 5])
  loads[0].is_repeat = true
  pairs = List.filled_by(2_000, _ => deal(loads, [], [], edit rng) else never)
  expect pairs.all(pair => pair.tested == 2)
  expect 900 < pairs.count(pair => pair.shared.has(0)) < 1_100
  expect deal(loads, [1, 2], [], edit rng) is none
}

test "a cook isn't given a code that they've had before" (seed: Int) {
  var rng = random.new(seed), same_rng = random.new(seed)
  first = deal(loads_of([0]), [], [], edit rng) else never
  second = deal(loads_of([0]), [], first.codes(), edit same_rng) else never
  expect second.codes().all(code => not first.codes().has(code))
}

test "ties, the order of baking and the shared changes all fall like a fair coin" {
  var rng = random.new(1)
  pairs = List.filled_by(2_000, _ => deal(loads_of([0, 0]), [], [], edit rng) else never)
  expect 900 < pairs.count(pair => pair.tested == 0) < 1_100
  expect 900 < pairs.count(pair => pair.codes()[0] == pair.changed_code) < 1_100
  expect 900 < pairs.count(pair => pair.shared.is_empty()) < 1_100
}
