// What everyone is shown once a trial has closed.
import server/backend { User }
import ../share/plan { Change, Plan }
import ../share/recipe { Marks, Recipe }
import ./access { Batch }
import ./brought_pairs { CountedRound }
import ./evidence { Effect, Tasting, came_out_ahead }
import ./state { State }

// `finishers` is how many of this round's own cooks rated both batches.
pub data Results { findings: List<Finding>, finishers: Int, best: BestRecipe, own_pair: OwnPair? }

pub data Finding {
  key id: Int,
  name: Text,
  effect: Effect,
  rewordings: List<Rewording>,
  differences: List<Int>,
  remarks: List<Remark>,
  shares: List<Share>,
}

// What one round's own pairs say of a change. A finding has one for each round that gave it any,
// oldest first.
pub data Share { key round: Int, trial_id: Text, effect: Effect }

pub data Rewording { usual: Text, changed: Text }

// One cook's notes on their two batches.
pub data Remark { round: Int, difference: Int, on_usual: Text, on_changed: Text }

// Tells a cook which of their batches was which.
pub data OwnPair { tested: Text, shared: List<Text>, usual: Batch, changed: Batch }

// `new_lines` are those that the usual recipe doesn't have.
pub data BestRecipe { changes: List<Text>, recipe: Recipe, new_lines: Marks }

pub fn Results.new(db: State, user: User, id: Str) -> Results {
  claim if db.trials.row(id) is some(trial) and trial.stage is :closed(_) {
    succeeds
      and result.are_of(trial.plan, db.counted_rounds(id))
      and result.finishers == db.saved_tastings(id).count(it => it.counts_for() is not none)
  }

  claim if succeeds and result.own_pair is some(told) { told.is_of(db, id, user.id) }

  (plan, rounds) = access.counted(db, user, id)
  var findings = plan.changes.map(change => Finding(plan, change, rounds))

  // The best come first, and the untested last.
  findings.sort_by(it => (it.effect.average is none, -(it.effect.average?.units else 0)))
  Results {
    findings,
    finishers: rounds[rounds.size - 1].tastings.count(it => it.difference() is not none),
    best: BestRecipe(plan, brought_pairs.pooled(rounds)),
    own_pair: own_pair(db, user, id, plan),
  }
}

// Tastings come in the order of their cooks' ids, which could tell whose they are. So the lists
// here are sorted by what they say.
fn Finding.new(plan: Plan, change: Change, rounds: [CountedRound]) -> Finding {
  claim result.is_of(change, rounds)

  tastings = brought_pairs.pooled(rounds)
  remarks = rounds.flat_map(round => remarks_in(round, change.id))
  Finding {
    id: change.id,
    name: change.name,
    effect: evidence.effect(tastings, change.id),
    rewordings: plan.lines_of(change.id)
      .map(it => Rewording { usual: it.usual, changed: it.changed }),
    differences: evidence.differences(tastings, change.id).sorted(),
    remarks: remarks.sorted_by(it => (-it.difference, it.on_changed[..], it.on_usual[..])),
    shares: rounds.map(round => Share(round, change.id)).filter(share => share.effect.testers > 0),
  }
}

fn Share.new(round: CountedRound, change_id: Int) -> Share {
  claim result.round == round.number and result.trial_id == round.trial_id
  claim result.effect.is_of(round.tastings, change_id)

  effect = evidence.effect(round.tastings, change_id)
  Share { round: round.number, trial_id: round.trial_id, effect }
}

fn remarks_in(round: CountedRound, change_id: Int) -> List<Remark> {
  claim every said in result { said.is_from(round, change_id) }

  round.tastings
    .filter(tasting => tasting.change_id == change_id)
    .filter_map(tasting => remark(tasting, round.number))
}

// Returns none unless the pair is complete, and has a note.
fn remark(tasting: Tasting, round: Int) -> Remark? {
  (usual, changed) = (try tasting.usual, try tasting.changed)
  if usual.note.is_blank() and changed.note.is_blank() { return none }
  Remark {
    round,
    difference: try tasting.difference(),
    on_usual: usual.note,
    on_changed: changed.note,
  }
}

fn own_pair(db: State, user: User, id: Str, plan: Plan) -> OwnPair? {
  claim if db.trials.row(id)?.stage is some(:closed(_)) { succeeds }
  claim if succeeds and result is some(told) { told.is_of(db, id, user.id) }

  pair = (try access.own_entry(db, user, id)).pair
  batches = access.own_batches(db, user, id)
  OwnPair {
    tested: (try plan.changes.first_where(change => change.id == pair.tested)).name,
    shared: names_in(plan, pair.shared),
    usual: try batches.first_where(batch => batch.code == pair.usual_code),
    changed: try batches.first_where(batch => batch.code == pair.changed_code),
  }
}

fn BestRecipe.new(plan: Plan, tastings: [Tasting]) -> BestRecipe {
  claim result.is_of(plan, tastings)

  mix = evidence.most_promising(tastings, plan.change_ids())
  prove every change in plan.changes { mix.has(change.id) == came_out_ahead(tastings, change.id) }
  recipe = Recipe(plan, mix)
  BestRecipe {
    changes: names_in(plan, mix),
    new_lines: recipe.lines_missing_from(Recipe(plan, [])),
    recipe,
  }
}

fn names_in(plan: Plan, mix: [Int]) -> List<Text> {
  plan.changes.filter(change => mix.has(change.id)).map(change => Text(change.name))
}

// There's one finding for each change, and the recipe has just the changes that came out ahead.
pub spec fn Results.are_of(self, plan: Plan, rounds: [CountedRound]) -> Bool {
  @findings.size == plan.changes.size
    and every change in plan.changes {
      any finding in @findings { finding.is_of(change, rounds) }
    }
    and every finding in @findings {
      any change in plan.changes { finding.is_of(change, rounds) }
    }
    and @best.is_of(plan, rounds.flat_map(round => round.tastings))
}

spec fn BestRecipe.is_of(self, plan: Plan, tastings: [Tasting]) -> Bool {
  @recipe.follows(
    plan,
    plan.changes.map(change => change.id).filter(id => came_out_ahead(tastings, id)),
  )
    and @changes == plan.changes
      .filter(change => came_out_ahead(tastings, change.id))
      .map(change => Text(change.name))
}

spec fn Finding.is_of(self, change: Change, rounds: [CountedRound]) -> Bool {
  tastings = rounds.flat_map(round => round.tastings)
  @id == change.id
    and @name == change.name
    and @effect.is_of(tastings, change.id)
    and is_permutation(@differences, evidence.gains(tastings, change.id))
    and every said in @remarks {
      any round in rounds { said.is_from(round, change.id) }
    }
    and @shares == rounds.map(round => Share(round, change.id)).filter(it => it.effect.testers > 0)
}

spec fn Remark.is_from(self, round: CountedRound, change_id: Int) -> Bool {
  @round == round.number
    and any tasting in round.tastings { tasting.change_id == change_id and @is_of(tasting) }
}

spec fn Remark.is_of(self, tasting: Tasting) -> Bool {
  tasting.usual is some(usual)
    and tasting.changed is some(changed)
    and @difference == changed.score - usual.score
    and @on_usual == usual.note
    and @on_changed == changed.note
}

// These are the cook's own two batches, the right way round.
pub spec fn OwnPair.is_of(self, db: State, id: Str, cook_id: Str) -> Bool {
  db.held_pair(id, cook_id) is some(pair)
    and @usual.code == pair.usual_code
    and @changed.code == pair.changed_code
    and (access.are_batches_of([@usual, @changed], db, id, cook_id)
      or access.are_batches_of([@changed, @usual], db, id, cook_id))
}
