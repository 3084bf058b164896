// Follows a cook's ticks all the way to the recipes that they're sent. Nothing calls this code:
// `stet prove` proves it.
part of volunteering

// A cook whose offer is accepted is then sent two whole recipes. One has just one change more than
// the other, and neither has a change that they ticked.
pub fn ticks_reach_the_recipes(
  user: User,
  edit db: State,
  edit tx: Tx,
  id: Text,
  seen: Seen<List<Change>>,
  ticks: List<Int>,
) -> ProofOnly<Bool> fails nothing {
  claim result

  offer = volunteer(user, id, seen, ticks) catch _ { return proof_only(false) }
  offer.value.save(user, edit db, edit tx) catch _ { return proof_only(true) }
  page = trial_page.get(user, db, id) catch _ { return proof_only(false) }
  :cooking(batches) = page.content else return proof_only(false)
  proof_only(
    db.trials.row(id) is some(trial)
      and db.held_pair(id, user.id) is some(pair)
      and batches.size == 2
      and any batch in batches { batch.recipe.follows(trial.plan, pair.shared) }
      and any batch in batches {
        batch.recipe.follows(trial.plan, pair.shared + [pair.tested])
      }
      and not pair.shared.has(pair.tested)
      and every tick in ticks { tick != pair.tested and not pair.shared.has(tick) }
  )
}
