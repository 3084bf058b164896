// How far an open trial has come, for its writer. It's made from counts alone, and reads none of
// this round's pairs or ratings.
import server/backend { User }
import ../share/closing { ChangeProgress, CookProgress }
import ./access
import ./account
import ./brought_pairs
import ./evidence
import ./inviting { Invitations }
import ./state { State }

pub data Progress {
  changes: List<ChangeProgress>,
  cooks: List<CookProgress>,
  invitations: Invitations,
  may_return_to_draft: Bool,
}

pub fn Progress.new(db: State, user: User, id: Str) -> Progress {
  trial = access.own_trial(db, user, id)
  earlier = brought_pairs.pooled(access.brought(db, id))
  changes = trial.plan.changes.map(change => {
    brought = evidence.pair_count(earlier, change.id)
    testers = db.testers(id, change.id)
    completed = testers.count(((_, cook_id)) => db.rated_count(id, cook_id) == 2)
    ChangeProgress { id: change.id, name: change.name, brought, dealt: testers.size, completed }
  })

  cooks = db.cook_ids(id).map(cook_id => {
    CookProgress { name: account.name_of(db, cook_id), rated: db.rated_count(id, cook_id) }
  })

  Progress {
    changes,
    cooks: cooks.sorted_by(cook => (cook.rated, cook.name[..])),
    invitations: inviting.invitations(db, user, id, trial),
    may_return_to_draft: not db.has_had_cooks(id),
  }
}
