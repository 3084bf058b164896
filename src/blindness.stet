// Proves that no reply tells a cook which of their batches has the change, until closing. The
// proofs in privacy.stet count all of a cook's own pair, and every wording, as known.
import calls { Edit, Seen }
import server/backend { Tx, User }
import ../share/plan { Change }
import ../share/rating { Rating }
import ../share/recipe { Recipe }
import ./access
import ./dealing { Code }
import ./listings
import ./privacy { outcome }
import ./progress { Progress }
import ./results { Results }
import ./state { Entry, State }
import ./tasting
import ./trial { Trial }
import ./trial_page
import ./volunteering

// ## The page that has their recipes

// The stores may differ in which change the cook tests, which batch has it, which wording is the
// usual one, and any wording that the cook wasn't dealt.
pub fn page_keeps_cook_blind(one: State, other: State, user: User, id: Text) -> ProofOnly<Bool>
    fails nothing {
  proved require bakes_the_same(one, other, id, user.id)
  claim result

  first = trial_page.get(user, one, id) catch _ { return proof_only(false) }
  second = trial_page.get(user, other, id) catch _ { return proof_only(false) }
  proof_only(first == second)
}

// In both stores the trial is open, and the cook has the same recipe and rating under each code.
spec fn bakes_the_same(one: State, other: State, id: Text, cook_id: Text) -> Bool {
  (some(trial), some(other_trial)) = (one.trials.row(id), other.trials.row(id)) else return false
  pair = one.held_pair(id, cook_id) else return false
  other_pair = other.held_pair(id, cook_id) else return false
  trial.stage is :open(_, _)
    and trial.writer_id != cook_id
    and are_announced_alike(trial, other_trial)
    and one.round_number(id) == other.round_number(id)
    and identical(one.names, other.names)
    and identical(one.ratings, other.ratings)
    and one.cook_keys(id).size == other.cook_keys(id).size
    and pair.codes() == other_pair.codes()
    and every code in pair.codes() {
      Recipe(trial.plan, pair.mix(code)) == Recipe(other_trial.plan, other_pair.mix(code))
    }
}

spec fn are_announced_alike(one: Trial, other: Trial) -> Bool {
  one.writer_id == other.writer_id
    and one.stage == other.stage
    and one.plan.title == other.plan.title
    and one.plan.introduction == other.plan.introduction
    and one.plan.changes == other.plan.changes
}

// ## Every other reply

// The stores differ only in which of the cook's codes has the change, in a trial that's still open.
spec fn differ_by_swap(one: State, other: State, id: Text, cook_id: Text) -> Bool {
  entry = one.saved_entry(id, cook_id) else return false
  swapped = other.saved_entry(id, cook_id) else return false
  one.trials.row(id) is some(trial)
    and trial.stage is :open(_, _)
    and trial.writer_id != cook_id
    and identical(one.names, other.names)
    and identical(one.trials, other.trials)
    and identical(one.ratings, other.ratings)
    and identical(one.invited_to, other.invited_to)
    and other.entries.differs_only_at(one.entries, (id, cook_id))
    and swapped.has_left == entry.has_left
    and swapped.used_codes == entry.used_codes
    and swapped.pair.ruled_out == entry.pair.ruled_out
    and swapped.pair.tested == entry.pair.tested
    and swapped.pair.shared == entry.pair.shared
    and swapped.pair.usual_code == entry.pair.changed_code
    and swapped.pair.changed_code == entry.pair.usual_code
}

// That's any other trial's page, and this one's once they've left. They may come back to that pair.
pub fn other_pages_keep_cook_blind(
  one: State,
  other: State,
  user: User,
  id: Text,
  asked: Text,
) -> ProofOnly<Bool> fails nothing {
  proved require differ_by_swap(one, other, id, user.id)
  proved require asked != id or one.held_pair(id, user.id) is none
  claim result

  proof same_cooking(one, other, id, user.id)
  proof same_past(one, other, id, user.id, asked)
  proof same_figures(one, other, user, id, asked)
  first = outcome(() => trial_page.get(user, one, asked))
  second = outcome(() => trial_page.get(user, other, asked))
  prove (first is :refused(_)) == (second is :refused(_))
  if (first, second) is (:replied(a), :replied(b)) {
    prove identical(a.notice, b.notice)
  }

  proof_only(identical(first, second))
}

pub fn kitchen_keeps_cook_blind(one: State, other: State, user: User, id: Text) -> ProofOnly<Bool>
    fails nothing {
  proved require differ_by_swap(one, other, id, user.id)
  claim result

  proof same_cooking(one, other, id, user.id)
  first = outcome(() => listings.kitchen(user, one))
  second = outcome(() => listings.kitchen(user, other))
  proof_only(identical(first, second))
}

pub fn open_list_keeps_cook_blind(
  one: State,
  other: State,
  user: User,
  id: Text,
  cursor: Text,
) -> ProofOnly<Bool> fails nothing {
  proved require differ_by_swap(one, other, id, user.id)
  claim result

  proof same_cooking(one, other, id, user.id)
  first = outcome(() => listings.open_trials(user, one, cursor))
  second = outcome(() => listings.open_trials(user, other, cursor))
  proof_only(identical(first, second))
}

pub fn closed_list_keeps_cook_blind(
  one: State,
  other: State,
  user: User,
  id: Text,
  cursor: Text,
) -> ProofOnly<Bool> fails nothing {
  proved require differ_by_swap(one, other, id, user.id)
  claim result

  proof same_cooking(one, other, id, user.id)
  first = outcome(() => listings.closed_trials(user, one, cursor))
  second = outcome(() => listings.closed_trials(user, other, cursor))
  proof_only(identical(first, second))
}

// Each offer draws its own seed, so this covers a new pair as well as one that the cook gets back.
pub fn volunteering_keeps_cook_blind(
  edit one: State,
  edit other: State,
  edit tx: Tx,
  user: User,
  id: Text,
  asked: Text,
  seen: Seen<List<Change>>,
  ticks: List<Int>,
) -> ProofOnly<Bool> fails nothing {
  proved require identical(one, other) or differ_by_swap(one, other, id, user.id)
  claim result

  offer = volunteering.volunteer(user, asked, seen, ticks) catch _ { return proof_only(false) }
  other_offer = volunteering.volunteer(user, asked, seen, ticks) catch _ {
    return proof_only(false)
  }

  proof same_past(one, other, id, user.id, asked)
  first = outcome(() => offer.value.save(user, edit one, edit tx))
  second = outcome(() => other_offer.value.save(user, edit other, edit tx))
  prove (first is :refused(_)) == (second is :refused(_))
  proof_only(identical(first, second))
}

pub fn rating_keeps_cook_blind(
  edit one: State,
  edit other: State,
  edit tx: Tx,
  user: User,
  id: Text,
  asked: Text,
  code: Code,
  change: Edit<Rating?>,
) -> ProofOnly<Bool> fails nothing {
  proved require differ_by_swap(one, other, id, user.id)
  claim result

  first = outcome(() => tasting.rate(user, edit one, edit tx, asked, code, change))
  second = outcome(() => tasting.rate(user, edit other, edit tx, asked, code, change))
  proof_only(identical(first, second))
}

pub fn leaving_keeps_cook_blind(
  edit one: State,
  edit other: State,
  edit tx: Tx,
  user: User,
  id: Text,
  asked: Text,
  seen: Seen<Int>,
) -> ProofOnly<Bool> fails nothing {
  proved require differ_by_swap(one, other, id, user.id)
  claim result

  first = outcome(() => volunteering.leave(user, edit one, edit tx, asked, seen))
  second = outcome(() => volunteering.leave(user, edit other, edit tx, asked, seen))
  proof_only(identical(first, second))
}

// A swap doesn't change who is cooking what.
proof fn same_cooking(one: State, other: State, id: Text, cook_id: Text) {
  require differ_by_swap(one, other, id, cook_id)
  claim one.cooked_keys(cook_id) == other.cooked_keys(cook_id)
  claim every asked: Text {
    one.cook_count(asked) == other.cook_count(asked)
      and one.saved_entry(asked, cook_id)?.has_left == other.saved_entry(asked, cook_id)?.has_left
  }

  state.same_keys(one.cooked_keys(cook_id), other.cooked_keys(cook_id))
}

proof fn same_past(one: State, other: State, id: Text, cook_id: Text, asked: Text) {
  require identical(one, other) or differ_by_swap(one, other, id, cook_id)
  claim identical(one.past_rounds(asked, cook_id), other.past_rounds(asked, cook_id))
}

proof fn same_figures(one: State, other: State, user: User, id: Text, asked: Text) {
  require differ_by_swap(one, other, id, user.id)
  claim if asked != id { privacy.trial_looks_alike(one, other, user.id, asked) }
  claim if Progress(one, user, asked) returns first
      and Progress(other, user, asked) returns second {
    identical(first, second)
  }

  claim if Results(one, user, asked) returns first and Results(other, user, asked) returns second {
    identical(first, second)
  }

  prove every closed: Text {
    if closed != id { one.saved_tastings(closed) == other.saved_tastings(closed) }
  } by {
    if closed != id { privacy.same_tastings(one, other, closed) }
  }

  prove every own: Text {
    if own != id { one.cook_keys(own) == other.cook_keys(own) }
  } by {
    if own != id { privacy.same_cooks(one, other, own) }
  }

  if asked != id {
    privacy.same_progress(one, other, user, asked)
    privacy.same_results(one, other, user, asked)
  }
}
