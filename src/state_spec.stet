// What's saved, in the words that claims use. No code can call these, so they may look inside any
// cook's rows.
part of state

pub spec fn State.saved_entry(self, trial_id: Str, cook_id: Str) -> Entry? {
  stored = try @entries.row((trial_id, cook_id))
  stored.read(private_rows.read_as(cook_id))
}

// It's none if they never volunteered, or have left.
pub spec fn State.held_pair(self, trial_id: Str, cook_id: Str) -> Pair? {
  entry = try @saved_entry(trial_id, cook_id)
  if entry.has_left { none } else { entry.pair }
}

pub spec fn State.saved_rating(self, trial_id: Str, cook_id: Str, code: Int) -> Rating? {
  stored = try @ratings.row((trial_id, cook_id, code))
  saved = try stored.read(private_rows.read_as(cook_id))
  Rating { score: saved.score, note: saved.note }
}

// One for each pair that's held in the trial. This goes through the table, and not an index.
pub spec fn State.saved_tastings(self, trial_id: Str) -> List<Tasting> {
  @cook_keys(trial_id).filter_map(key => @saved_tasting(trial_id, key.1))
}

pub spec fn State.saved_tasting(self, trial_id: Str, cook_id: Str) -> Tasting? {
  pair = try @held_pair(trial_id, cook_id)
  Tasting {
    change_id: pair.tested,
    usual: @saved_rating(trial_id, cook_id, pair.usual_code),
    changed: @saved_rating(trial_id, cook_id, pair.changed_code),
  }
}

pub spec fn State.cook_keys(self, trial_id: Str) -> List<(Text, Text)> {
  @entries.entries().map(row => row.0).filter(key => key.0 == trial_id and @is_cooking(key))
}

spec fn State.is_cooking(self, key: (Text, Text)) -> Bool {
  @entries.row(key) is some(stored)
    and stored.read(private_rows.read_as(stored.owner))?.has_left == false
}

// `rules.only_cooks_change_entries` makes this true of each entry that's saved.
spec fn State.is_its_cooks(self, key: (Text, Text)) -> Bool {
  if @entries.row(key) is some(stored) { stored.owner == key.1 }
}
