// The parts of each reply agree in two stores that look alike.
part of privacy

pub proof fn same_progress(one: State, other: State, user: User, id: Text) {
  require identical(one.names, other.names) and identical(one.trials, other.trials)
  require trial_looks_alike(one, other, user.id, id) and have_same_closed_tastings(one, other)
  require identical(one.invited_to, other.invited_to) and have_same_cooks_of(one, other, user.id)
  claim if Progress(one, user, id) returns first and Progress(other, user, id) returns second {
    identical(first, second)
  }

  if one.trials.row(id)?.writer_id == user.id {
    same_cooks(one, other, id)
    same_brought(one, other, id)
    prove one.has_had_cooks(id) == other.has_had_cooks(id)
    prove every cook_id: Text {
      one.rated_count(id, cook_id) == other.rated_count(id, cook_id)
    }
  }
}

pub proof fn same_cooks(one: State, other: State, id: Text) {
  require every cook_id: Text {
    one.change_tested((id, cook_id)) == other.change_tested((id, cook_id))
  }

  claim one.cook_keys(id) == other.cook_keys(id)
  claim every change_id: Int {
    one.tester_keys(id, change_id) == other.tester_keys(id, change_id)
  }

  state.same_keys(one.cook_keys(id), other.cook_keys(id))
  prove every change_id: Int {
    one.tester_keys(id, change_id) == other.tester_keys(id, change_id)
  } by {
    state.same_keys(one.tester_keys(id, change_id), other.tester_keys(id, change_id))
  }
}

proof fn same_own_cooks(one: State, other: State, writer_id: Text) {
  require look_alike(one, other, writer_id)
  claim have_same_cooks_of(one, other, writer_id)

  prove every id: Text {
    if one.trials.row(id)?.writer_id == writer_id { one.cook_keys(id) == other.cook_keys(id) }
  } by {
    if one.trials.row(id)?.writer_id == writer_id { same_cooks(one, other, id) }
  }
}

pub proof fn same_results(one: State, other: State, user: User, id: Text) {
  require identical(one.names, other.names) and identical(one.trials, other.trials)
  require trial_looks_alike(one, other, user.id, id) and have_same_closed_tastings(one, other)
  claim if Results(one, user, id) returns first and Results(other, user, id) returns second {
    identical(first, second)
  }

  prove has_same_part(one, other, id, user.id)

  same_batches(one, other, user, id)
  same_counted(one, other, user, id)
  if access.counted(one, user, id) returns first
      and access.counted(other, user, id) returns second {
    prove identical(first, second)
  }
}

proof fn same_counted(one: State, other: State, user: User, id: Text) {
  require have_same_closed_tastings(one, other)
  claim if access.counted(one, user, id) returns first
      and access.counted(other, user, id) returns second {
    identical(first, second)
  }
}

proof fn same_brought(one: State, other: State, id: Text) {
  require have_same_closed_tastings(one, other)
  claim if one.has_closed_sources(id) {
    identical(one.brought_rounds(id), other.brought_rounds(id))
  }
}

proof fn same_batches(one: State, other: State, user: User, id: Text) {
  require identical(one.trials, other.trials) and has_same_part(one, other, id, user.id)
  claim if access.own_batches(one, user, id) returns first
      and access.own_batches(other, user, id) returns second {
    identical(first, second)
  }
}

proof fn same_past(one: State, other: State, cook_id: Text, id: Text) {
  require look_alike(one, other, cook_id)
  claim identical(one.past_rounds(id, cook_id), other.past_rounds(id, cook_id))

  prove every earlier: Text { has_same_part(one, other, earlier, cook_id) }
}

proof fn same_trials_cooked(one: State, other: State, cook_id: Text) {
  require look_alike(one, other, cook_id)
  claim one.cooked_keys(cook_id) == other.cooked_keys(cook_id)

  state.same_keys(one.cooked_keys(cook_id), other.cooked_keys(cook_id))
}

proof fn same_notices(one: State, other: State, user: User) {
  require look_alike(one, other, user.id)
  claim every id: Text {
    has_same_part(one, other, id, user.id) and one.cook_count(id) == other.cook_count(id)
  }
}

pub proof fn same_tastings(one: State, other: State, id: Text) {
  require every cook_id: Text {
    one.change_tested((id, cook_id)) == other.change_tested((id, cook_id))
  }

  require every cook_id: Text {
    one.saved_tasting(id, cook_id) == other.saved_tasting(id, cook_id)
  }

  claim one.saved_tastings(id) == other.saved_tastings(id)

  same_cooks(one, other, id)
  map_same(
    one.cook_keys(id),
    key => one.saved_tasting(id, key.1),
    key => other.saved_tasting(id, key.1),
  )
}
