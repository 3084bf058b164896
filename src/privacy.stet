// Proves that what a user is sent about trials depends only on what they may know. Nothing calls
// this code. Add a proof here for each new query.
part privacy_lemmas

import server/backend { User }
import server/private_rows { Private }
import ./access
import ./drafting
import ./listings
import ./progress { Progress }
import ./results { Results }
import ./state { Entry, EntryKey, SavedRating, State }
import ./trial_page

// Two stores agree on all that the viewer may know of the cooks. Anything else about a pair or a
// rating may differ. There's no time here, so a deadline makes no difference until the trial
// closes.
spec fn look_alike(one: State, other: State, viewer_id: Text) -> Bool {
  identical(one.names, other.names)
    and identical(one.trials, other.trials)
    and identical(one.invited_to, other.invited_to)
    and every id: Text { trial_looks_alike(one, other, viewer_id, id) }
}

pub spec fn trial_looks_alike(one: State, other: State, viewer_id: Text, id: Text) -> Bool {
  trial = one.trials.row(id)
  one.cook_keys(id).size == other.cook_keys(id).size
    and has_same_part(one, other, id, viewer_id)
    and if trial?.writer_id == viewer_id { has_same_progress(one, other, id) }
    and if trial?.stage is some(:closed(_)) { one.saved_tastings(id) == other.saved_tastings(id) }
}

// A writer may know who held a pair in each of her trials.
pub spec fn have_same_cooks_of(one: State, other: State, writer_id: Text) -> Bool {
  every id: Text {
    if one.trials.row(id)?.writer_id == writer_id { one.cook_keys(id) == other.cook_keys(id) }
  }
}

pub spec fn have_same_closed_tastings(one: State, other: State) -> Bool {
  identical(one.trials, other.trials) and every id: Text {
    if one.trials.row(id)?.stage is some(:closed(_)) {
      one.saved_tastings(id) == other.saved_tastings(id)
    }
  }
}

// Anyone may know their own pair and ratings.
spec fn has_same_part(one: State, other: State, id: Text, cook_id: Text) -> Bool {
  one.is_cooking((id, cook_id)) == other.is_cooking((id, cook_id))
    and identical(one.saved_entry(id, cook_id), other.saved_entry(id, cook_id))
    and has_rated_as_many(one, other, id, cook_id)
    and every code: Int {
      one.saved_rating(id, cook_id, code) == other.saved_rating(id, cook_id, code)
    }
}

// A writer may know whether anyone has ever volunteered, who is cooking, which change each of them
// tests, and how many batches they've rated.
spec fn has_same_progress(one: State, other: State, id: Text) -> Bool {
  (one.entries.count_in(:under(id)) > 0) == (other.entries.count_in(:under(id)) > 0)
    and every cook_id: Text {
      one.change_tested((id, cook_id)) == other.change_tested((id, cook_id))
        and has_rated_as_many(one, other, id, cook_id)
    }
}

spec fn has_rated_as_many(one: State, other: State, id: Text, cook_id: Text) -> Bool {
  one.ratings.count_in(:under((id, cook_id))) == other.ratings.count_in(:under((id, cook_id)))
}

// Until its trial closes, nobody but its cook may know a rating's score or note.
pub fn ratings_are_hidden(
  edit db: State,
  viewer_id: Text,
  id: Text,
  cook_id: Text,
  code: Int,
  other: SavedRating,
) {
  proved require cook_id != viewer_id and db.trials.row(id)?.stage is not some(:closed(_))
  proved require db.ratings.row((id, cook_id, code)) is not none
  claim look_alike(old db, db, viewer_id)

  db.ratings.put((id, cook_id, code), Private(cook_id, other))
  spec was = old db
  prove every asked: Text { trial_looks_alike(was, db, viewer_id, asked) } by {
    if asked != id { same_tastings(was, db, asked) }
  }
}

// Nobody else may ever know what a cook ruled out, or what's in both their batches, not even the
// writer. The change that they test is as it was, and she can draw conclusions from that.
pub fn ticks_are_hidden(edit db: State, viewer_id: Text, id: Text, cook_id: Text, other: Entry) {
  proved require cook_id != viewer_id
  proved require db.saved_entry(id, cook_id) is some(entry)
    and other.has_left == entry.has_left
    and other.pair.tested == entry.pair.tested
    and other.pair.usual_code == entry.pair.usual_code
    and other.pair.changed_code == entry.pair.changed_code
  claim look_alike(old db, db, viewer_id)

  db.entries.put((id, cook_id), Private(cook_id, other))
  spec was = old db
  prove identical(db.saved_entry(id, cook_id), some(other))
  prove every asked: Text { trial_looks_alike(was, db, viewer_id, asked) } by {
    same_cooks(was, db, asked)
    same_tastings(was, db, asked)
  }
}

// A refusal could give a secret away too.
pub type Outcome<T, E> = replied(T) | refused(E)

pub fn outcome<T, E>(call: fn() -> T fails E) -> Outcome<T, E> {
  :replied(call() catch refusal { return :refused(refusal) })
}

pub fn trial_page_tells_no_more(one: State, other: State, user: User, id: Text) -> ProofOnly<Bool>
    fails nothing {
  proved require look_alike(one, other, user.id)
  claim result

  prove trial_looks_alike(one, other, user.id, id)
  proof same_own_cooks(one, other, user.id)
  proof same_progress(one, other, user, id)
  proof same_results(one, other, user, id)
  proof same_past(one, other, user.id, id)
  first = outcome(() => trial_page.get(user, one, id))
  second = outcome(() => trial_page.get(user, other, id))
  prove (first is :refused(_)) == (second is :refused(_))
  if (first, second) is (:replied(a), :replied(b)) {
    prove identical(a.notice, b.notice)
  }

  proof_only(identical(first, second))
}

pub fn kitchen_tells_no_more(one: State, other: State, user: User) -> ProofOnly<Bool>
    fails nothing {
  proved require look_alike(one, other, user.id)
  claim result

  proof same_trials_cooked(one, other, user.id)
  proof same_notices(one, other, user)
  first = outcome(() => listings.kitchen(user, one))
  second = outcome(() => listings.kitchen(user, other))
  proof_only(identical(first, second))
}

pub fn open_list_tells_no_more(
  one: State,
  other: State,
  user: User,
  cursor: Text,
) -> ProofOnly<Bool> fails nothing {
  proved require look_alike(one, other, user.id)
  claim result

  proof same_notices(one, other, user)
  first = outcome(() => listings.open_trials(user, one, cursor))
  second = outcome(() => listings.open_trials(user, other, cursor))
  proof_only(identical(first, second))
}

pub fn closed_list_tells_no_more(
  one: State,
  other: State,
  user: User,
  cursor: Text,
) -> ProofOnly<Bool> fails nothing {
  proved require look_alike(one, other, user.id)
  claim result

  proof same_notices(one, other, user)
  first = outcome(() => listings.closed_trials(user, one, cursor))
  second = outcome(() => listings.closed_trials(user, other, cursor))
  proof_only(identical(first, second))
}

pub fn editor_tells_no_more(one: State, other: State, user: User, id: Text) -> ProofOnly<Bool>
    fails nothing {
  proved require look_alike(one, other, user.id)
  claim result

  first = outcome(() => drafting.plan_to_edit(user, one, id))
  second = outcome(() => drafting.plan_to_edit(user, other, id))
  proof_only(identical(first, second))
}

pub fn retried_changes_tell_no_more(
  one: State,
  other: State,
  user: User,
  id: Text,
) -> ProofOnly<Bool> fails nothing {
  proved require look_alike(one, other, user.id)
  claim result

  spec last_id = one.trials.row(id)?.origin?.trial_id else ""
  proof same_counted(one, other, user, last_id)
  first = outcome(() => drafting.retried_changes(user, one, id))
  second = outcome(() => drafting.retried_changes(user, other, id))
  proof_only(identical(first, second))
}

// Mutations call this too.
pub fn unsealing_tells_no_more(one: State, other: State, user: User, id: Text) -> ProofOnly<Bool>
    fails nothing {
  proved require look_alike(one, other, user.id)
  claim result

  proof same_counted(one, other, user, id)
  first = outcome(() => access.counted(one, user, id))
  second = outcome(() => access.counted(other, user, id))
  proof_only(identical(first, second))
}
