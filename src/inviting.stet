// How a writer invites the last round's cooks back.
import calls
import server/backend { Tx, User }
import ./access
import ./invitation_mail
import ./state { State }

export mutation invite_back(user: User, edit db: State, edit tx: Tx, id: Text) {
  trial = access.own_running_trial(db, user, id, tx.now)
  last_id = access.last_round_with_cooks(db, user, trial)
    else fail calls.invalid("There are no cooks from a last round to invite.")
  if db.invited_to.has(last_id) {
    fail calls.invalid("The last round's cooks have already been invited.")
  }

  db.invited_to.insert(last_id, id)
  invitation_mail.queue(edit tx, id, absent_cooks(db, last_id, id))
}

// The ids of the last round's cooks who aren't cooking in this one.
fn absent_cooks(db: State, last_id: Str, id: Str) -> List<Text> {
  cooking = Set.of(db.cook_ids(id))
  db.cook_ids(last_id).filter(cook_id => not cooking.has(cook_id))
}
