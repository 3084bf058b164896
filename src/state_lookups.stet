// Finds and counts rows by their keys and indexes. None of these looks inside a cook's rows.
part of state

pub fn State.cook_count(self, trial_id: Str) -> Int {
  spec counted = @entries.rows_with(it => it.trial, trial_id)
  claim every key: EntryKey { counted.has(key) == (key.0 == trial_id and @is_cooking(key)) }
  claim result == min(@cook_keys(trial_id).size, 1 << 50) by {
    same_size(counted.keys(), @cook_keys(trial_id))
  }

  @entries.count_by(it => it.trial, trial_id)
}

pub fn State.testers(self, trial_id: Str, change_id: Int) -> List<EntryKey> {
  claim result == @tester_keys(trial_id, change_id)

  keys = @entries.all_with_key(it => it.tested, (trial_id, change_id)).keys()
  prove every key in keys { key.0 == trial_id and @change_tested(key) == change_id }
  prove every key: EntryKey {
    if key.0 == trial_id and @change_tested(key) == change_id { keys.has(key) }
  }

  proof same_keys(keys, @tester_keys(trial_id, change_id))
  keys
}

// The newest comes first.
pub fn State.trials_cooked_by(self, cook_id: Str) -> List<Text> {
  claim result == @cooked_keys(cook_id).map(key => key.0).reversed()

  keys = @entries.all_with_key(it => it.cook, cook_id).keys()
  prove every key in keys { key.1 == cook_id and @is_cooking(key) }
  prove every key: EntryKey {
    if key.1 == cook_id and @is_cooking(key) { keys.has(key) }
  }

  proof same_keys(keys, @cooked_keys(cook_id))
  keys.map(((trial_id, _)) => trial_id).reversed()
}

pub fn State.cook_ids(self, trial_id: Str) -> List<Text> {
  claim result == @cook_keys(trial_id).map(key => key.1)

  keys = @entries.all_with_key(it => it.trial, trial_id).keys()
  prove every key in keys { key.0 == trial_id and @is_cooking(key) }
  prove every key: EntryKey {
    if key.0 == trial_id and @is_cooking(key) { keys.has(key) }
  }

  prove keys.all_distinct(key => key)
  prove keys.strictly_sorted((a, b) => a < b)
  proof same_keys(keys, @cook_keys(trial_id))
  keys.map(((_, cook_id)) => cook_id)
}

pub fn State.cooks_testing(self, trial_id: Str, change_id: Int) -> Int {
  spec counted = @entries.rows_with(it => it.tested, (trial_id, change_id))
  claim result == min(counted.size(), 1 << 50)
  claim every key: EntryKey {
    counted.has(key) == (key.0 == trial_id and @change_tested(key) == change_id)
  }

  @entries.count_by(it => it.tested, (trial_id, change_id))
}

pub fn State.rated_count(self, trial_id: Str, cook_id: Str) -> Int {
  @ratings.count_under((trial_id, cook_id))
}

pub fn State.recent_trial_count(self, writer_id: Str, now: Moment) -> Int {
  ids = @trials.all_with_key(it => it.writer, writer_id).keys()
  ids.count(id => @trials.read(id, trial => trial.is_recent(now)) == true)
}

// This stays true even if they've all left.
pub fn State.has_had_cooks(self, trial_id: Str) -> Bool { @entries.count_under(trial_id) > 0 }
