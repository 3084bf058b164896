// How a cook joins a trial, and leaves it.
part ticks_to_recipes

import calls { Seen }
import random { Rng }
import server/backend { After, Tx, User }
import server/private_rows { Private }
import ../share/direction { quoted }
import ../share/plan { Change }
import ./access
import ./brought_pairs
import ./cook_history { CookHistory, PastRound }
import ./dealing { Load, Pair }
import ./evidence
import ./standing { Standing }
import ./state { Entry, State }
import ./trial_page

// `seen` is the changes that the cook chose among. The writer may have replaced them since, and a
// cook mustn't be dealt one that they had no chance to rule out.
export mutation volunteer(
  _user: User,
  id: Text,
  seen: Seen<List<Change>>,
  ruled_out: List<Int>,
) -> After<Offer, ()> {
  claim succeeds and result.value.id == id and result.value.ruled_out == ruled_out

  After(Offer { id, seen, ruled_out, seed: Random.below(1 << 62) })
}

pub data Offer { id: Text, seen: Seen<List<Change>>, ruled_out: List<Int>, seed: Int }

pub Offer is backend.Change {
  fn save(self, user: User, edit db: State, edit tx: Tx) {
    spec was = (old db).saved_entry(@id, user.id)
    spec past = (old db).past_rounds(@id, user.id)
    spec ticks = @ruled_out + CookHistory(past).ruled_out
    claim if succeeds {
      db.held_pair(@id, user.id) is some(pair) and rules_out_just(pair, was, ticks)
    }

    // Nothing that the cook ticked is in either batch.
    claim if succeeds and db.held_pair(@id, user.id) is some(pair) {
      every tick in ticks { tick != pair.tested and not pair.shared.has(tick) }
    }

    // Nor is anything that they ticked in an earlier round, whether it's tried again or adopted.
    claim if succeeds and db.held_pair(@id, user.id) is some(pair) {
      not cook_history.is_barred(past) and every dealt in pair.shared + [pair.tested] {
        not cook_history.was_ruled_out(past, dealt)
      }
    }

    claim if succeeds and kept_pair(was, ticks) is some(kept) {
      db.held_pair(@id, user.id) is some(pair) and has_same_batches(pair, kept)
    }

    claim if succeeds and kept_pair(was, ticks) is none {
      db.held_pair(@id, user.id) is some(pair) and is_fair_deal(pair, old db, @id, past)
    }

    claim if succeeds {
      db.saved_entry(@id, user.id) is some(entry) and reuses_no_code(entry, was)
    }

    // A valid offer isn't refused.
    claim if (old db).trials.row(@id) is some(trial)
        and trial.is_running(old tx.now)
        and trial.writer_id != user.id
        and (old db).held_pair(@id, user.id) is none
        and not cook_history.is_barred(past)
        and @seen.value == trial.plan.changes
        and every tick in @ruled_out { trial.plan.has_change(tick) }
        and any change in trial.plan.changes {
          not is_ruled_out(change.id, was, ticks) and not cook_history.was_tested(past, change.id)
        } {
      succeeds
    }

    changes = access.changes_to_cook(db, user, @id, tx.now)
    standing = access.own_standing(db, user, @id)
    if standing.is_barred() {
      names = standing.history.adopted.map(name => quoted(name)).join(" and ")
      fail calls.forbidden(
        "You can't cook in this round. Every recipe now has {names}, which you ruled out."
      )
    }

    @seen.check_unchanged(
      changes,
      message: "The writer has edited the changes. Please read them again.",
    )
    if not @ruled_out.all(id => changes.any(change => change.id == id)) {
      fail calls.invalid("That change isn't in this trial.")
    }

    earlier = access.own_entry(db, user, @id)
    if earlier?.has_left == false { fail calls.invalid("You already have your two recipes.") }
    if not standing.has_any_left(changes, @ruled_out) {
      fail calls.invalid(nothing_to_test(standing))
    }

    var rng = random.new(@seed)
    brought = brought_pairs.pooled(access.brought(db, @id))
    loads = changes.map(change => Load {
      change_id: change.id,
      coverage: db.cooks_testing(@id, change.id) + evidence.pair_count(brought, change.id),
      is_repeat: standing.history.tested.has(change.id),
    })

    prove every load in loads { load.coverage == coverage(db, @id, load.change_id) }
    prove every change in changes {
      any load in loads { load.change_id == change.id }
    }

    asked = standing.ruled_out(@ruled_out)
    entry = next_entry(earlier, loads, asked, edit rng)
    prove identical(kept_pair(earlier, asked), kept_pair(was, ticks))
    prove if kept_pair(was, ticks) is none { is_fair_deal(entry.pair, db, @id, past) }
    save_entry(edit db, user, @id, entry)
  }
}

fn nothing_to_test(standing: Standing) -> Text {
  done = if standing.history.tested.is_empty() {
    "ruled out"
  } else {
    "already tested or ruled out"
  }

  "You've {done} every change, so there's nothing for you to test. Your new ticks weren't kept."
}

// `seen_rated` is how many ratings the cook agreed to lose.
export mutation leave(user: User, edit db: State, edit tx: Tx, id: Text, seen_rated: Seen<Int>) {
  claim if succeeds {
    (old db).saved_entry(id, user.id) is some(was)
      and db.saved_entry(id, user.id) == Entry { ..was, has_left: true }
  }

  entry = access.entry_to_change(db, user, id, tx.now)
  seen_rated.check_unchanged(db.rated_count(id, user.id))
  save_entry(edit db, user, id, Entry { ..entry, has_left: true })
}

// A cook who comes back gets the same pair, unless they've now ruled out something in it. Otherwise
// they could leave and rejoin until they were dealt the change that they wanted to vote for.
fn next_entry(earlier: Entry?, loads: [Load], ruled_out: [Int], edit rng: Rng) -> Entry {
  proved require any load in loads { not load.is_repeat and not ruled_out.has(load.change_id) }
  claim not result.has_left and result.pair.ruled_out == ruled_out
  claim reuses_no_code(result, earlier)
  claim match kept_pair(earlier, ruled_out) {
    some(kept) => has_same_batches(result.pair, kept)
    none => dealing.tests_neediest(result.pair, loads) and dealing.shares_only(result.pair, loads)
  }

  if earlier is some(entry) and entry.pair.ruling_out(ruled_out) is some(pair) {
    return Entry { pair, used_codes: entry.used_codes }
  }

  used_codes = earlier?.used_codes else []
  pair = dealing.deal(loads, ruled_out, used_codes, edit rng) else never
  Entry { pair, used_codes: used_codes + pair.codes() }
}

// A rating is only good for the pair that was baked, so any that the cook gave are removed.
fn save_entry(edit db: State, user: User, id: Str, take entry: Entry) {
  _ = db.ratings.remove_range(:under((id, user.id)))
  db.entries.put((id, user.id), Private(user.id, entry))
}

// The pair rules out all that its cook has ticked, now or before, and nothing else.
spec fn rules_out_just(pair: Pair, earlier: Entry?, ticks: [Int]) -> Bool {
  every id: Int { pair.ruled_out.has(id) == is_ruled_out(id, earlier, ticks) }
}

spec fn is_ruled_out(id: Int, earlier: Entry?, ticks: [Int]) -> Bool {
  ticks.has(id) or (earlier is some(entry) and entry.pair.ruled_out.has(id))
}

// The pair that a cook handed back, unless they've now ticked something that's in it.
spec fn kept_pair(earlier: Entry?, ticks: [Int]) -> Pair? {
  pair = (try earlier).pair
  if any tick in ticks { tick == pair.tested or pair.shared.has(tick) } { none } else { pair }
}

spec fn has_same_batches(pair: Pair, other: Pair) -> Bool {
  pair.tested == other.tested
    and pair.shared == other.shared
    and pair.usual_code == other.usual_code
    and pair.changed_code == other.changed_code
}

// The pair has only the trial's changes. Of those that its cook hasn't ruled out or already tested,
// it tests one that has the least coverage.
spec fn is_fair_deal(pair: Pair, db: State, id: Str, past: [PastRound]) -> Bool {
  plan = db.trials.row(id)?.plan else return false
  plan.has_change(pair.tested)
    and not cook_history.was_tested(past, pair.tested)
    and every shared in pair.shared { plan.has_change(shared) }
    and every other in plan.changes {
      pair.ruled_out.has(other.id)
        or cook_history.was_tested(past, other.id)
        or coverage(db, id, pair.tested) <= coverage(db, id, other.id)
    }
}

spec fn coverage(db: State, id: Str, change_id: Int) -> Int {
  db.cooks_testing(id, change_id) + db.pairs_brought(id, change_id)
}

// A new pair has codes that its cook has never held, so a rating from an old screen can't land on
// it.
spec fn reuses_no_code(entry: Entry, earlier: Entry?) -> Bool {
  used = earlier?.used_codes else []
  if earlier is some(was) and has_same_batches(entry.pair, was.pair) and entry.used_codes == used {
    return true
  }

  every code in used { entry.used_codes.has(code) }
    and every code in [entry.pair.usual_code, entry.pair.changed_code] {
      entry.used_codes.has(code) and not used.has(code)
    }
}
