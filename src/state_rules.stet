// The rules that every change to the tables has to pass. rules.stet says what each one means.
part of state

pub State is saved_state.Stored {
  keeps_members = true
  keeps_jobs = true
  staff_role = Role.staff.rank()  // The lowest rank for an export that takes `Staff`.

  // This runs after every change, whichever mutation, job or sign-up made it. If a rule is broken,
  // nothing is saved. Each `proved require` has the rule above it proved for every call as well.
  fn rules(before: State, after: State, edit tx: saved_state.Tx) {
    tx.guard_rule(
      "only staff can set someone else's name",
      rules.only_staff_name_others(before, after, tx.user_id, tx.role),
    )

    tx.guard_rule(
      "a writer can't add a trial beyond her limit",
      rules.new_trials_are_limited(before, after, tx.now),
    )

    var kept = tx.keeps_rule(
      "only its writer can change a trial, apart from closing it at its deadline",
      rules.only_writers_change_trials(before, after, tx.user_id, tx.now),
    )
    proved require kept

    kept =
      tx.keeps_rule("a closed trial never changes", rules.closed_trials_are_fixed(before, after))
    proved require kept

    kept = tx.keeps_rule(
      "a recipe is fixed once someone has volunteered",
      rules.dealt_plans_are_fixed(before, after),
    )
    proved require kept

    kept = tx.keeps_rule(
      "going back to a draft loses nothing that the writer entered",
      rules.drafts_keep_what_was_entered(before, after),
    )
    proved require kept

    kept =
      tx.keeps_rule("only a finished draft opens", rules.opened_plans_are_finished(before, after))
    proved require kept

    kept = tx.keeps_rule(
      "a round stays linked to the closed one that it was started from",
      rules.rounds_keep_their_origins(before, after),
    )
    proved require kept

    kept = tx.keeps_rule(
      "a pair counts only for the wordings that it tested",
      rules.pairs_follow_their_wordings(before, after),
    )
    proved require kept

    kept = tx.keeps_rule(
      "a closed round's cooks are invited once, by the writer of an open round that follows it",
      rules.cooks_are_invited_once(before, after, tx.user_id, tx.now),
    )
    proved require kept

    kept = tx.keeps_rule(
      "only its cook can change a pair, while someone else's trial is open",
      rules.only_cooks_change_entries(before, after, tx.user_id, tx.now),
    )
    proved require kept

    kept = tx.keeps_rule(
      "a change that's ruled out stays ruled out",
      rules.ticks_are_kept(before, after),
    )
    proved require kept

    kept = tx.keeps_rule(
      "a cook never gets what they ruled out in an earlier round",
      rules.earlier_ticks_are_honored(before, after),
    )
    proved require kept

    kept =
      tx.keeps_rule("no cook counts twice for a change", rules.no_cook_counts_twice(before, after))
    proved require kept

    kept = tx.keeps_rule(
      "a cook keeps their pair until they rule out part of it",
      rules.cooks_keep_their_pairs(before, after),
    )
    proved require kept

    kept = tx.keeps_rule(
      "a pair has only its own trial's changes",
      rules.pairs_fit_their_plans(before, after),
    )
    proved require kept

    kept = tx.keeps_rule(
      "only its cook can change a rating, while the trial is open",
      rules.only_cooks_change_ratings(before, after, tx.user_id, tx.now),
    )
    proved require kept

    kept = tx.keeps_rule(
      "a rating belongs to the recipe that was rated",
      rules.ratings_belong_to_their_batches(before, after),
    )
    proved require kept
  }
}
