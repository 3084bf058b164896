// What's saved, in the words that claims use. No code can call these, so they may look inside any
// cook's rows.
part of state

pub spec fn State.saved_entry(self, trial_id: Str, cook_id: Str) -> Entry? {
  stored = try @entries.row((trial_id, cook_id))
  stored.read(private_rows.read_as(cook_id))
}

// It's none if they never volunteered, or have left.
pub spec fn State.held_pair(self, trial_id: Str, cook_id: Str) -> Pair? {
  entry = try @saved_entry(trial_id, cook_id)
  if entry.has_left { none } else { entry.pair }
}

pub spec fn State.past_rounds(self, trial_id: Str, cook_id: Str) -> List<PastRound> {
  origins(@trials, trial_id).map(origin => PastRound {
    origin,
    ticks: @saved_entry(origin.trial_id, cook_id)?.pair.ruled_out else [],
    completed: @saved_tasting(origin.trial_id, cook_id)?.counts_for(),
  })
}

pub spec fn State.saved_rating(self, trial_id: Str, cook_id: Str, code: Int) -> Rating? {
  stored = try @ratings.row((trial_id, cook_id, code))
  saved = try stored.read(private_rows.read_as(cook_id))
  Rating { score: saved.score, note: saved.note }
}

// One for each pair that's held in the trial. This goes through the table, and not an index.
pub spec fn State.saved_tastings(self, trial_id: Str) -> List<Tasting> {
  @cook_keys(trial_id).filter_map(key => @saved_tasting(trial_id, key.1))
}

pub spec fn State.has_closed_sources(self, trial_id: Str) -> Bool {
  every source in @sources(trial_id) { @trials.row(source.trial_id)?.stage is some(:closed(_)) }
}

pub spec fn State.brought_rounds(self, trial_id: Str) -> List<CountedRound> {
  @sources(trial_id).map(source => {
    brought = @saved_tastings(source.trial_id).filter(it => source.change_ids.has(it.change_id))
    round_of(source.number, source.trial_id, brought)
  })
}

pub spec fn State.pairs_brought(self, trial_id: Str, change_id: Int) -> Int {
  evidence.gains(@brought_rounds(trial_id).flat_map(round => round.tastings), change_id).size
}

pub spec fn State.counted_rounds(self, trial_id: Str) -> List<CountedRound> {
  @brought_rounds(trial_id)
    + [round_of(@round_number(trial_id), trial_id, @saved_tastings(trial_id))]
}

// A proof's list can be longer than any that would fit in memory, and a CountedRound's can't.
spec fn round_of(number: Int, trial_id: Str, tastings: [Tasting]) -> CountedRound {
  CountedRound {
    number,
    trial_id,
    tastings: if tastings.size <= Size.max_items() { tastings } else { [] },
  }
}

pub spec fn State.counted_tastings(self, trial_id: Str) -> List<Tasting> {
  @counted_rounds(trial_id).flat_map(round => round.tastings)
}

pub spec fn State.saved_tasting(self, trial_id: Str, cook_id: Str) -> Tasting? {
  pair = try @held_pair(trial_id, cook_id)
  Tasting {
    change_id: pair.tested,
    usual: @saved_rating(trial_id, cook_id, pair.usual_code),
    changed: @saved_rating(trial_id, cook_id, pair.changed_code),
  }
}

// Dealing and the results each look back through the rounds in their own way. Whenever the results
// would count a cook's earlier pair for a change, dealing takes them to have tested it.
pub proof fn brought_pairs_were_tested(db: State, trial_id: Str, cook_id: Str, change_id: Int) {
  claim every source in db.sources(trial_id) {
    if source.change_ids.has(change_id)
        and db.saved_tasting(source.trial_id, cook_id)?.counts_for() == change_id {
      cook_history.was_tested(db.past_rounds(trial_id, cook_id), change_id)
    }
  }

  spec links = origins(db.trials, trial_id)
  spec past = db.past_rounds(trial_id, cook_id)
  prove every age, source in brought_pairs.sources(links) {
    if source.change_ids.has(change_id)
        and db.saved_tasting(source.trial_id, cook_id)?.counts_for() == change_id {
      past[age].completed == change_id
        and every since in 0..=age { past[since].origin.continues(change_id) }
    }
  }
}

pub spec fn State.is_cooking(self, key: EntryKey) -> Bool { @change_tested(key) is not none }

pub spec fn State.change_tested(self, key: EntryKey) -> Int? {
  stored = try @entries.row(key)
  entry = try stored.read(private_rows.read_as(stored.owner))
  if entry.has_left { none } else { entry.pair.tested }
}

// ## What each index should find

pub spec fn State.cook_keys(self, trial_id: Str) -> List<EntryKey> {
  opaque

  claim is_ascending(result)
  claim every key: EntryKey { result.has(key) == (key.0 == trial_id and @is_cooking(key)) }

  @entry_keys().filter(key => key.0 == trial_id and @is_cooking(key))
}

pub spec fn State.tester_keys(self, trial_id: Str, change_id: Int) -> List<EntryKey> {
  opaque

  claim is_ascending(result)
  claim every key: EntryKey {
    result.has(key) == (key.0 == trial_id and @change_tested(key) == change_id)
  }

  @entry_keys().filter(key => key.0 == trial_id and @change_tested(key) == change_id)
}

pub spec fn State.cooked_keys(self, cook_id: Str) -> List<EntryKey> {
  opaque

  claim is_ascending(result)
  claim every key: EntryKey { result.has(key) == (key.1 == cook_id and @is_cooking(key)) }

  @entry_keys().filter(key => key.1 == cook_id and @is_cooking(key))
}

spec fn State.entry_keys(self) -> List<EntryKey> {
  opaque

  claim is_ascending(result)
  claim every key: EntryKey { result.has(key) == (@entries.row(key) is not none) }

  @entries.entries().map(row => row.0)
}

pub spec fn is_ascending(keys: [EntryKey]) -> Bool { keys.strictly_sorted((a, b) => a < b) }

pub proof fn same_keys(one: [EntryKey], other: [EntryKey]) {
  require is_ascending(one) and is_ascending(other)
  require every key in one { other.has(key) }
  require every key in other { one.has(key) }
  claim one == other

  same_members_sorted(one, other, (a, b) => a < b)
}

proof fn same_size<T: Exact>(one: [T], other: [T]) {
  require one.all_distinct(item => item) and other.all_distinct(item => item)

  spec have_same_items = every item in one { other.has(item) }
    and every item in other { one.has(item) }
  claim if have_same_items { one.size == other.size }

  if have_same_items { prove is_permutation(one, other) }
}
