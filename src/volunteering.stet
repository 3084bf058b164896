// How a cook joins a trial, and leaves it.
import calls { Seen }
import random { Rng }
import server/backend { After, Tx, User }
import server/private_rows { Private }
import ../share/plan { Change }
import ./access
import ./dealing { Load }
import ./state { Entry, State }

// `seen` is the changes that the cook chose among. The writer may have replaced them since, and a
// cook mustn't be dealt one that they had no chance to rule out.
export mutation volunteer(
  _user: User,
  id: Text,
  seen: Seen<List<Change>>,
  ruled_out: List<Int>,
) -> After<Offer, ()> {
  After(Offer { id, seen, ruled_out, seed: Random.below(1 << 62) })
}

data Offer { id: Text, seen: Seen<List<Change>>, ruled_out: List<Int>, seed: Int }

Offer is backend.Change {
  fn save(self, user: User, edit db: State, edit tx: Tx) {
    changes = access.changes_to_cook(db, user, @id, tx.now)
    @seen.check_unchanged(
      changes,
      message: "The writer has edited the changes. Please read them again.",
    )
    if not @ruled_out.all(id => changes.any(change => change.id == id)) {
      fail calls.invalid("That change isn't in this trial.")
    }

    earlier = access.own_entry(db, user, @id)
    if earlier?.has_left == false { fail calls.invalid("You already have your two recipes.") }

    var rng = random.new(@seed)
    loads =
      changes.map(change => Load { change_id: change.id, cooks: db.cooks_testing(@id, change.id) })
    save_entry(edit db, user, @id, next_entry(earlier, loads, @ruled_out, edit rng))
  }
}

// `seen_rated` is how many ratings the cook agreed to lose.
export mutation leave(user: User, edit db: State, edit tx: Tx, id: Text, seen_rated: Seen<Int>) {
  entry = access.entry_to_change(db, user, id, tx.now)
  seen_rated.check_unchanged(db.rated_count(id, user.id))
  save_entry(edit db, user, id, Entry { ..entry, has_left: true })
}

// A cook who comes back gets the same pair, unless they've now ruled out something in it. Otherwise
// they could leave and rejoin until they were dealt the change that they wanted to vote for.
fn next_entry(earlier: Entry?, loads: [Load], asked: [Int], edit rng: Rng) -> Entry {
  claim if succeeds {
    every load in loads {
      if asked.has(load.change_id) { result.pair.ruled_out.has(load.change_id) }
    }
  }

  already = earlier?.pair.ruled_out else []
  added = loads.map(load => load.change_id).filter(id => asked.has(id) and not already.has(id))
  ruled_out = already + added
  if earlier is some(entry) and entry.pair.ruling_out(ruled_out) is some(pair) {
    return Entry { pair, used_codes: entry.used_codes }
  }

  used_codes = earlier?.used_codes else []
  pair = dealing.deal(loads, ruled_out, used_codes, edit rng)
    else fail calls.invalid("You've ruled out every change, so there's nothing for you to test.")
  Entry { pair, used_codes: used_codes + pair.codes() }
}

// A rating is only good for the pair that was baked, so any that the cook gave are removed.
fn save_entry(edit db: State, user: User, id: Str, take entry: Entry) {
  _ = db.ratings.remove_range(:under((id, user.id)))
  db.entries.put((id, user.id), Private(user.id, entry))
}
