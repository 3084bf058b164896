// How a writer invites the last round's cooks back.
import calls
import server/backend { Tx, User }
import ./access
import ./account
import ./invitation_mail
import ./state { State }
import ./trial { Trial }

// They're unavailable if there's nobody to invite, or those cooks were invited to another round.
pub type Invitations = unavailable | unsent | sent(waiting_for: List<Text>)

// The writer waits even for a cook who wasn't mailed. Otherwise the list would tell her who can't
// volunteer, and so what they ruled out.
pub fn invitations(db: State, user: User, id: Str, trial: Trial) -> Invitations {
  last_id = access.last_round_with_cooks(db, user, trial) else return :unavailable
  invited_to = db.invited_to.get(last_id) else return :unsent
  if invited_to != id { return :unavailable }
  :sent(absent_cooks(db, last_id, id).map(cook_id => account.name_of(db, cook_id)).sorted())
}

export mutation invite_back(user: User, edit db: State, edit tx: Tx, id: Text) {
  trial = access.own_running_trial(db, user, id, tx.now)
  last_id = access.last_round_with_cooks(db, user, trial)
    else fail calls.invalid("There are no cooks from a last round to invite.")
  if db.invited_to.has(last_id) {
    fail calls.invalid("The last round's cooks have already been invited.")
  }

  db.invited_to.insert(last_id, id)
  invitation_mail.queue(edit tx, id, absent_cooks(db, last_id, id))
}

// The ids of the last round's cooks who aren't cooking in this one.
fn absent_cooks(db: State, last_id: Str, id: Str) -> List<Text> {
  cooking = Set.of(db.cook_ids(id))
  db.cook_ids(last_id).filter(cook_id => not cooking.has(cook_id))
}
