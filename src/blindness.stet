// Proves that a cook's page tells them no more of their pair than they need to bake it. The proofs
// in privacy.stet count all of a cook's own pair, and every wording, as known.
import server/backend { User }
import ../share/recipe { Recipe }
import ./state { State }
import ./trial { Trial }
import ./trial_page

// The stores may differ in which change the cook tests, which batch has it, which wording is the
// usual one, and any wording that the cook wasn't dealt.
pub fn page_keeps_cook_blind(one: State, other: State, user: User, id: Text) -> ProofOnly<Bool>
    fails nothing {
  proved require bakes_the_same(one, other, id, user.id)
  claim result

  first = trial_page.get(user, one, id) catch _ { return proof_only(false) }
  second = trial_page.get(user, other, id) catch _ { return proof_only(false) }
  proof_only(first == second)
}

// In both stores the trial is open, and the cook has the same recipe and rating under each code.
spec fn bakes_the_same(one: State, other: State, id: Text, cook_id: Text) -> Bool {
  (some(trial), some(other_trial)) = (one.trials.row(id), other.trials.row(id)) else return false
  pair = one.held_pair(id, cook_id) else return false
  other_pair = other.held_pair(id, cook_id) else return false
  trial.stage is :open(_, _)
    and trial.writer_id != cook_id
    and are_announced_alike(trial, other_trial)
    and identical(one.names, other.names)
    and identical(one.ratings, other.ratings)
    and one.cook_keys(id).size == other.cook_keys(id).size
    and pair.codes() == other_pair.codes()
    and every code in pair.codes() {
      Recipe(trial.plan, pair.mix(code)) == Recipe(other_trial.plan, other_pair.mix(code))
    }
}

spec fn are_announced_alike(one: Trial, other: Trial) -> Bool {
  one.writer_id == other.writer_id
    and one.stage == other.stage
    and one.plan.title == other.plan.title
    and one.plan.introduction == other.plan.introduction
    and one.plan.changes == other.plan.changes
}
