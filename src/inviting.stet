// How a writer invites the last round's cooks back.
import calls
import server/backend { Tx, User }
import ./access
import ./account
import ./invitation_mail
import ./state { State }
import ./trial { Trial }

// They're unavailable if there's nobody to invite, or those cooks were invited to another round.
pub type Invitations = unavailable | unsent | sent(waiting_for: List<Text>)

// The writer waits even for a cook who wasn't mailed. Otherwise the list would tell her who can't
// volunteer, and so what they ruled out.
pub fn invitations(db: State, user: User, id: Str, trial: Trial) -> Invitations {
  spec last = own_last_round(db, user.id, trial)
  claim match result {
    :unavailable => last is none or (db.invited_to.row(last else "") else id) != id
    :unsent => last is some(closed) and db.invited_to.row(closed) is none
    :sent(names) => last is some(closed)
      and db.invited_to.row(closed) == id
      and is_permutation(names, absent_cooks(db, closed, id).map(it => account.name_of(db, it)))
  }

  last_id = access.last_round_with_cooks(db, user, trial) else return :unavailable
  invited_to = db.invited_to.get(last_id) else return :unsent
  if invited_to != id { return :unavailable }
  :sent(absent_cooks(db, last_id, id).map(cook_id => account.name_of(db, cook_id)).sorted())
}

export mutation invite_back(user: User, edit db: State, edit tx: Tx, id: Text) {
  spec was = old db
  claim if was.trials.row(id) is some(saved)
      and saved.writer_id == user.id
      and saved.is_running(old tx.now)
      and own_last_round(was, user.id, saved) is some(last)
      and was.invited_to.row(last) is none {
    succeeds and db.invited_to.row(last) == id and invitation_mail.queue.calls.size == 1
  } else {
    fails and invitation_mail.queue never called
  }

  claim before invitation_mail.queue(_, round_id, cook_ids) {
    round_id == id
      and was.trials.row(id)?.origin?.trial_id is some(last)
      and cook_ids == absent_cooks(was, last, id)
  }

  trial = access.own_running_trial(db, user, id, tx.now)
  last_id = access.last_round_with_cooks(db, user, trial)
    else fail calls.invalid("There are no cooks from a last round to invite.")
  if db.invited_to.has(last_id) {
    fail calls.invalid("The last round's cooks have already been invited.")
  }

  db.invited_to.insert(last_id, id)
  invitation_mail.queue(edit tx, id, absent_cooks(db, last_id, id))
}

// The ids of the last round's cooks who aren't cooking in this one.
fn absent_cooks(db: State, last_id: Str, id: Str) -> List<Text> {
  claim result.all_distinct(cook_id => cook_id)
  claim every cook_id: Text {
    result.has(cook_id) == (db.is_cooking((last_id, cook_id)) and not db.is_cooking((id, cook_id)))
  }

  cooking = Set.of(db.cook_ids(id))
  db.cook_ids(last_id).filter(cook_id => not cooking.has(cook_id))
}

// The round that the trial was started from, if that's the writer's too and someone held a pair.
spec fn own_last_round(db: State, writer_id: Str, trial: Trial) -> Text? {
  last_id = try trial.origin?.trial_id
  if db.trials.row(last_id)?.writer_id != writer_id { return none }
  if db.cook_keys(last_id).is_empty() { none } else { last_id }
}
