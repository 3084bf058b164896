// How far an open trial has come, for its writer. It's made from counts alone, and reads no pair or
// rating.
import server/backend { User }
import ./access
import ./account
import ./state { State }

pub data ChangeProgress { key id: Int, name: Text, dealt: Int, completed: Int }
pub data CookProgress { name: Text, rated: Int }

pub data Progress {
  changes: List<ChangeProgress>,
  cooks: List<CookProgress>,
  may_return_to_draft: Bool,
}

pub fn Progress.new(db: State, user: User, id: Str) -> Progress {
  changes = access.own_trial(db, user, id).plan.changes.map(change => {
    testers = db.testers(id, change.id)
    completed = testers.count(((_, cook_id)) => db.rated_count(id, cook_id) == 2)
    ChangeProgress { id: change.id, name: change.name, dealt: testers.size, completed }
  })

  cooks = db.cook_ids(id).map(cook_id => {
    CookProgress { name: account.name_of(db, cook_id), rated: db.rated_count(id, cook_id) }
  })

  Progress {
    changes,
    cooks: cooks.sorted_by(cook => (cook.rated, cook.name[..])),
    may_return_to_draft: not db.has_had_cooks(id),
  }
}
