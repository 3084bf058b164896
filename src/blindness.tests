// The proofs for the lists and the mutations keep the plan as it is. So this also turns its
// wordings round, and would notice a reply that had the usual recipe, for a cook to compare with
// their own.
import calls { Edit, Seen }
import server/backend
import server/private_rows { Private }
import server/saved_state
import ../share/plan { Line }
import ../share/rating { Rating, Score }
import ./cookies { brown_butter, chill, walnuts }
import ./dealing { Pair }
import ./listings
import ./state { Entry }
import ./tasting
import ./volunteering

// Bo has the same recipe under each code either way, but `is_mirrored` swaps which is the usual
// one.
fn store_with_pair(tested: Int, is_mirrored: Bool) -> State {
  var plan = cookies.example()
  if is_mirrored {
    plan.ingredients = plan.ingredients.map(line => mirrored(line, tested))
    plan.steps = plan.steps.map(line => mirrored(line, tested))
  }

  (usual_code, changed_code) = if is_mirrored { (222, 111) } else { (111, 222) }
  pair = Pair { ruled_out: [], tested, shared: [], usual_code, changed_code }
  var db = State {}
  db.trials.insert("cookies", Trial { writer_id: "ann", plan, stage: :open(Moment.epoch(), none) })
  db.entries.insert(("cookies", "bo"), Private("bo", Entry { pair, used_codes: pair.codes() }))
  db
}

fn mirrored(line: Line, tested: Int) -> Line {
  if line.change_id == tested {
    Line { ..line, usual: line.changed, changed: line.usual }
  } else {
    line
  }
}

data Stores { one: State, other: State }

// A call that's refused fails the test.
fn Stores.reply_alike<T: Equal, E>(edit self, call: fn(edit State) -> T fails E) -> Bool {
  call(edit @one) == call(edit @other)
}

test "no reply to a cook says which batch has the change" (score: Score, is_first: Bool) {
  (id, tested) = (Text("cookies"), each(brown_butter, chill, walnuts))
  var stores = Stores { one: store_with_pair(tested, false), other: store_with_pair(tested, true) }
  var tx = saved_state.fake_tx("bo", Moment.epoch())
  bo = backend.fake_user("bo")
  check_queries(edit stores, bo)

  (code, rating) = (if is_first { 111 } else { 222 }, Edit<Rating?>.of(none, Rating { score }))
  expect stores.reply_alike(db => tasting.rate(bo, edit db, edit tx, id, code, rating))
  check_queries(edit stores, bo)

  expect stores.reply_alike(db => volunteering.leave(bo, edit db, edit tx, id, Seen.of(1)))
  check_queries(edit stores, bo)

  offer = volunteering.volunteer(bo, id, Seen.of(cookies.example().changes), [])
  expect stores.reply_alike(db => offer.value.save(bo, edit db, edit tx))
  check_queries(edit stores, bo)
}

fn check_queries(edit stores: Stores, cook: User) {
  expect stores.reply_alike(db => listings.kitchen(cook, db))
  expect stores.reply_alike(db => listings.open_trials(cook, db, ""))
  expect stores.reply_alike(db => listings.closed_trials(cook, db, ""))
  expect stores.reply_alike(db => trial_page.get(cook, db, "cookies"))
}
