// How a cook joins a trial, and leaves it.
part ticks_to_recipes
part volunteering_spec

import calls { Seen }
import random { Rng }
import server/backend { After, Tx, User }
import server/private_rows { Private }
import ../share/direction { quoted }
import ../share/plan { Change }
import ./access
import ./brought_pairs
import ./cook_history { CookHistory, PastRound }
import ./dealing { Load, Pair }
import ./evidence
import ./standing { Standing }
import ./state { Entry, State }
import ./trial_page

// `seen` is the changes that the cook chose among. The writer may have replaced them since, and a
// cook mustn't be dealt one that they had no chance to rule out.
export mutation volunteer(
  _user: User,
  id: Text,
  seen: Seen<List<Change>>,
  ruled_out: List<Int>,
) -> After<Offer, ()> {
  claim succeeds and result.value.id == id and result.value.ruled_out == ruled_out

  After(Offer { id, seen, ruled_out, seed: Random.below(1 << 62) })
}

pub data Offer { id: Text, seen: Seen<List<Change>>, ruled_out: List<Int>, seed: Int }

pub Offer is backend.Change {
  fn save(self, user: User, edit db: State, edit tx: Tx) {
    spec was = (old db).saved_entry(@id, user.id)
    spec past = (old db).past_rounds(@id, user.id)
    spec ticks = @ruled_out + CookHistory(past).ruled_out
    claim if succeeds {
      db.held_pair(@id, user.id) is some(pair) and rules_out_just(pair, was, ticks)
    }

    // Nothing that the cook ticked is in either batch.
    claim if succeeds and db.held_pair(@id, user.id) is some(pair) {
      every tick in ticks { tick != pair.tested and not pair.shared.has(tick) }
    }

    // Nor is anything that they ticked in an earlier round, whether it's tried again or adopted.
    claim if succeeds and db.held_pair(@id, user.id) is some(pair) {
      not cook_history.is_barred(past) and every dealt in pair.shared + [pair.tested] {
        not cook_history.was_ruled_out(past, dealt)
      }
    }

    claim if succeeds and kept_pair(was, ticks) is some(kept) {
      db.held_pair(@id, user.id) is some(pair) and has_same_batches(pair, kept)
    }

    // This follows from the claims above, and is how `State.rules` needs it put.
    claim if succeeds and was is some(earlier) and db.held_pair(@id, user.id) is some(pair) {
      has_same_batches(pair, earlier.pair) or kept_pair(was, pair.ruled_out) is none
    }

    claim if succeeds and kept_pair(was, ticks) is none {
      db.held_pair(@id, user.id) is some(pair) and is_fair_deal(pair, old db, @id, past)
    }

    claim if succeeds {
      db.saved_entry(@id, user.id) is some(entry) and reuses_no_code(entry, was)
    }

    // A valid offer isn't refused.
    claim if @is_valid(old db, user.id, ticks, old tx.now) { succeeds }

    changes = access.changes_to_cook(db, user, @id, tx.now)
    earlier = access.own_entry(db, user, @id)
    standing = access.own_standing(db, user, @id)
    @check(changes, earlier, standing)

    var rng = random.new(@seed)
    loads = count_loads(db, @id, changes, standing.history.tested)
    ruled_out = standing.ruled_out(@ruled_out)
    entry = next_entry(earlier, loads, ruled_out, edit rng)
    proof own_ticks_keep_the_pair(was, ticks, ruled_out)
    prove if kept_pair(was, ticks) is none { is_fair_deal(entry.pair, db, @id, past) }
    save_entry(edit db, user, @id, entry)
  }
}

// Fails with the first reason to refuse the offer.
fn Offer.check(self, changes: List<Change>, earlier: Entry?, standing: Standing) {
  if standing.is_barred() { fail calls.forbidden(kept_out(standing)) }
  @seen.check_unchanged(
    changes,
    message: "The writer has edited the changes. Please read them again.",
  )
  if not @ruled_out.all(id => changes.any(change => change.id == id)) {
    fail calls.invalid("That change isn't in this trial.")
  }

  if earlier?.has_left == false { fail calls.invalid("You already have your two recipes.") }
  if not standing.has_any_left(changes, @ruled_out) {
    fail calls.invalid(nothing_to_test(standing))
  }
}

fn kept_out(standing: Standing) -> Text {
  names = standing.history.adopted.map(name => quoted(name)).join(" and ")
  "You can't cook in this round. Every recipe now has {names}, which you ruled out."
}

fn nothing_to_test(standing: Standing) -> Text {
  done = if standing.history.tested.is_empty() {
    "ruled out"
  } else {
    "already tested or ruled out"
  }

  "You've {done} every change, so there's nothing for you to test. Your new ticks weren't kept."
}

// One for each change. `tested` are those that the volunteer has already tested.
fn count_loads(db: State, id: Str, changes: [Change], tested: [Int]) -> List<Load> {
  claim every change in changes {
    any load in result { load.change_id == change.id }
  }

  claim every load in result {
    load.coverage == coverage(db, id, load.change_id)
      and load.is_repeat == tested.has(load.change_id)
      and any change in changes { change.id == load.change_id }
  }

  brought = brought_pairs.pooled(access.brought(db, id))
  changes.map(change => Load {
    change_id: change.id,
    coverage: db.cooks_testing(id, change.id) + evidence.pair_count(brought, change.id),
    is_repeat: tested.has(change.id),
  })
}

// A cook who comes back gets the same pair, unless they've now ruled out something in it. Otherwise
// they could leave and rejoin until they were dealt the change that they wanted to vote for.
fn next_entry(earlier: Entry?, loads: [Load], ruled_out: [Int], edit rng: Rng) -> Entry {
  proved require any load in loads { not load.is_repeat and not ruled_out.has(load.change_id) }
  claim not result.has_left and result.pair.ruled_out == ruled_out
  claim reuses_no_code(result, earlier)
  claim match kept_pair(earlier, ruled_out) {
    some(kept) => has_same_batches(result.pair, kept)
    none => dealing.tests_neediest(result.pair, loads) and dealing.shares_only(result.pair, loads)
  }

  if earlier is some(entry) and entry.pair.ruling_out(ruled_out) is some(pair) {
    return Entry { pair, used_codes: entry.used_codes }
  }

  used_codes = earlier?.used_codes else []
  dealt = dealing.deal(loads, ruled_out, used_codes, edit rng)

  // Claims say nothing of a panic, so this rules out the one below.
  prove dealt is not none
  pair = dealt else never
  Entry { pair, used_codes: used_codes + pair.codes() }
}

// `seen_rated` is how many ratings the cook agreed to lose.
export mutation leave(user: User, edit db: State, edit tx: Tx, id: Text, seen_rated: Seen<Int>) {
  claim if succeeds {
    (old db).saved_entry(id, user.id) is some(was)
      and db.saved_entry(id, user.id) == Entry { ..was, has_left: true }
  }

  entry = access.entry_to_change(db, user, id, tx.now)
  seen_rated.check_unchanged(db.rated_count(id, user.id))
  save_entry(edit db, user, id, Entry { ..entry, has_left: true })
}

// A rating is only good for the pair that was baked, so any that the cook gave are removed.
fn save_entry(edit db: State, user: User, id: Str, take entry: Entry) {
  _ = db.ratings.remove_range(:under((id, user.id)))
  db.entries.put((id, user.id), Private(user.id, entry))
}
