// What an offer and a deal should be, in the words that claims use.
part of volunteering

// Someone who may cook in the trial has read its changes, and has left one that they could test.
// `ticks` are the offer's, and those that carry from earlier rounds.
spec fn Offer.is_valid(self, db: State, cook_id: Str, ticks: [Int], now: Moment) -> Bool {
  trial = db.trials.row(@id) else return false
  was = db.saved_entry(@id, cook_id)
  past = db.past_rounds(@id, cook_id)
  trial.is_running(now)
    and trial.writer_id != cook_id
    and db.held_pair(@id, cook_id) is none
    and not cook_history.is_barred(past)
    and @seen.value == trial.plan.changes
    and every tick in @ruled_out { trial.plan.has_change(tick) }
    and any change in trial.plan.changes {
      not is_ruled_out(change.id, was, ticks) and not cook_history.was_tested(past, change.id)
    }
}

// The pair rules out all that its cook has ticked, now or before, and nothing else.
spec fn rules_out_just(pair: Pair, earlier: Entry?, ticks: [Int]) -> Bool {
  every id: Int { pair.ruled_out.has(id) == is_ruled_out(id, earlier, ticks) }
}

spec fn is_ruled_out(id: Int, earlier: Entry?, ticks: [Int]) -> Bool {
  ticks.has(id) or (earlier is some(entry) and entry.pair.ruled_out.has(id))
}

// The pair that a cook handed back, unless they've now ticked something that's in it.
spec fn kept_pair(earlier: Entry?, ticks: [Int]) -> Pair? {
  pair = (try earlier).pair
  if any tick in ticks { tick == pair.tested or pair.shared.has(tick) } { none } else { pair }
}

// A pair never has what its cook had already ruled out, so only their other ticks can cost it.
proof fn own_ticks_keep_the_pair(earlier: Entry?, ticks: [Int], ruled_out: [Int]) {
  require every id: Int { ruled_out.has(id) == is_ruled_out(id, earlier, ticks) }
  claim identical(kept_pair(earlier, ruled_out), kept_pair(earlier, ticks))
}

spec fn has_same_batches(pair: Pair, other: Pair) -> Bool {
  pair.tested == other.tested
    and pair.shared == other.shared
    and pair.usual_code == other.usual_code
    and pair.changed_code == other.changed_code
}

// The pair has only the trial's changes. Of those that its cook hasn't ruled out or already tested,
// it tests one that has the least coverage.
spec fn is_fair_deal(pair: Pair, db: State, id: Str, past: [PastRound]) -> Bool {
  plan = db.trials.row(id)?.plan else return false
  plan.has_change(pair.tested)
    and not cook_history.was_tested(past, pair.tested)
    and every shared in pair.shared { plan.has_change(shared) }
    and every other in plan.changes {
      pair.ruled_out.has(other.id)
        or cook_history.was_tested(past, other.id)
        or coverage(db, id, pair.tested) <= coverage(db, id, other.id)
    }
}

spec fn coverage(db: State, id: Str, change_id: Int) -> Int {
  db.cooks_testing(id, change_id) + db.pairs_brought(id, change_id)
}

// A new pair has codes that its cook has never held, so a rating from an old screen can't land on
// it.
spec fn reuses_no_code(entry: Entry, earlier: Entry?) -> Bool {
  used = earlier?.used_codes else []
  if earlier is some(was) and has_same_batches(entry.pair, was.pair) and entry.used_codes == used {
    return true
  }

  every code in used { entry.used_codes.has(code) }
    and every code in [entry.pair.usual_code, entry.pair.changed_code] {
      entry.used_codes.has(code) and not used.has(code)
    }
}
