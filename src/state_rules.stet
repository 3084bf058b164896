// The rules that every change to the tables has to pass. rules.stet says what each one means.
part of state

pub State is saved_state.Stored {
  keeps_members = true
  keeps_jobs = true
  staff_role = Role.staff.rank()  // The lowest rank for an export that takes `Staff`.

  // This runs after every change, whichever mutation, job or sign-up made it. If a rule is broken,
  // nothing is saved.
  fn rules(before: State, after: State, edit tx: saved_state.Tx) {
    only_own_name =
      after.names.all_changes(before.names, (member_id, _, _) => member_id == tx.user_id)
    tx.guard_rule(
      "only staff can set someone else's name",
      only_own_name or tx.role >= Role.staff.rank(),
    )

    tx.guard_rule(
      "a writer can't add a trial beyond her limit",
      rules.new_trials_are_limited(before, after, tx.now),
    )

    kept_writers = tx.keeps_rule(
      "only its writer can change a trial, apart from closing it at its deadline",
      rules.only_writers_change_trials(before, after, tx.user_id, tx.now),
    )
    proved require kept_writers

    kept_closed =
      tx.keeps_rule("a closed trial never changes", rules.closed_trials_are_fixed(before, after))
    proved require kept_closed

    kept_wording = tx.keeps_rule(
      "a recipe is fixed once someone has volunteered",
      rules.dealt_plans_are_fixed(before, after),
    )
    proved require kept_wording

    kept_entered = tx.keeps_rule(
      "going back to a draft loses nothing that the writer entered",
      rules.drafts_keep_what_was_entered(before, after),
    )
    proved require kept_entered

    kept_finished =
      tx.keeps_rule("only a finished draft opens", rules.opened_plans_are_finished(before, after))
    proved require kept_finished

    kept_origins = tx.keeps_rule(
      "a round stays linked to the closed one that it was started from",
      rules.rounds_keep_their_origins(before, after),
    )
    proved require kept_origins

    kept_evidence = tx.keeps_rule(
      "a pair counts only for the wordings that it tested",
      rules.pairs_follow_their_wordings(before, after),
    )
    proved require kept_evidence

    kept_invitations = tx.keeps_rule(
      "a closed round's cooks are invited once, by the writer of an open round that follows it",
      rules.cooks_are_invited_once(before, after, tx.user_id, tx.now),
    )
    proved require kept_invitations

    kept_entries = tx.keeps_rule(
      "only its cook can change a pair, while someone else's trial is open",
      rules.only_cooks_change_entries(before, after, tx.user_id, tx.now),
    )
    proved require kept_entries

    stays_ruled_out = after.entries.all_changes(before.entries, (key, was, updated) => {
      reader = private_rows.read_as(key.1)
      rules.keeps_ruling_out(was?.read(reader), updated?.read(reader))
    })

    kept_ruled_out = tx.keeps_rule("a change that's ruled out stays ruled out", stays_ruled_out)
    proved require kept_ruled_out

    honors_past = after.entries.all_changes(before.entries, (key, _, updated) => {
      reader = private_rows.read_as(key.1)
      rules.honors(before.history_before(key.0, reader), updated?.read(reader))
    })

    kept_past =
      tx.keeps_rule("a cook never gets what they ruled out in an earlier round", honors_past)
    proved require kept_past

    is_first_test = after.entries.all_changes(before.entries, (key, was, updated) => {
      reader = private_rows.read_as(key.1)
      rules.tests_anew(
        before.history_before(key.0, reader),
        was?.read(reader),
        updated?.read(reader),
      )
    })

    kept_once = tx.keeps_rule("no cook counts twice for a change", is_first_test)
    proved require kept_once

    stays_dealt = after.entries.all_changes(before.entries, (key, was, updated) => {
      reader = private_rows.read_as(key.1)
      rules.keeps_pair(was?.read(reader), updated?.read(reader))
    })

    kept_pairs =
      tx.keeps_rule("a cook keeps their pair until they rule out part of it", stays_dealt)
    proved require kept_pairs

    fits_plan = after.entries.all_changes(before.entries, (key, was, updated) => {
      reader = private_rows.read_as(key.1)
      rules.is_dealt_from(after.trials.get(key.0), was?.read(reader), updated?.read(reader))
    })

    kept_changes = tx.keeps_rule("a pair has only its own trial's changes", fits_plan)
    proved require kept_changes

    kept_ratings = tx.keeps_rule(
      "only its cook can change a rating, while the trial is open",
      rules.only_cooks_change_ratings(before, after, tx.user_id, tx.now),
    )
    proved require kept_ratings

    rates_own_batch = after.ratings.all_changes(before.ratings, (key, _, updated) => {
      (trial_id, cook_id, code) = key
      stored = after.entries.get((trial_id, cook_id))
      updated is none or rules.holds_batch(stored?.read(private_rows.read_as(cook_id)), code)
    })

    kept_batches = tx.keeps_rule(
      "a rating belongs to the recipe that was rated",
      rates_own_batch and rules.changed_pairs_are_unrated(before, after),
    )
    proved require kept_batches
  }
}
