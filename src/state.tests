// These tests break each rule in `State.rules` on purpose. The mutations never do, so nothing else
// would notice if a rule were weakened or removed.
import ../share/recipe { toast }
import ./trial { Stage }

const now = Moment.epoch() + 24h

// Ann has written a trial at each stage, whose id is its stage.
fn sample_state() -> State {
  var sample = State {}
  sample.trials.insert("draft", trial_by("ann", :draft))
  sample.trials.insert("open", trial_by("ann", :open(Moment.epoch(), now + 1ms)))
  sample.trials.insert("overdue", trial_by("ann", :open(Moment.epoch(), now)))
  sample.trials.insert("closed", trial_by("ann", :closed(now)))
  sample
}

fn trial_by(writer_id: Str, stage: Stage) -> Trial { Trial { writer_id, plan: toast(), stage } }

fn is_allowed(user_id: Str, role: Int = 0, make_edit: fn(edit State)) -> Bool {
  before = sample_state()
  var after = copy before, tx = saved_state.fake_tx(user_id, now, role)
  make_edit(edit after)
  saved_state.run_rules(before, after, edit tx)
  tx.broken_rule is none
}

test "only staff can set someone else's name" {
  expect is_allowed("ann", db => db.names.put("ann", "Ann"))
  expect not is_allowed("bo", db => db.names.put("ann", "Ann"))
  expect is_allowed("bo", Role.staff.rank(), db => db.names.put("ann", "Ann"))
}

test "only its writer can change a trial" {
  expect is_allowed("ann", db => db.trials.remove("draft"))
  expect not is_allowed("bo", each(0, Role.admin.rank()), db => db.trials.remove("draft"))
  expect not is_allowed(each("ann", "bo"), db => db.trials.put("draft", trial_by("bo", :draft)))
  expect not is_allowed("bo", db => db.trials.put("new", trial_by("ann", :draft)))
}

test "a job can close a trial at its deadline, but no sooner, and can change nothing else" {
  closed = trial_by("ann", :closed(now))
  expect is_allowed("", db => db.trials.put("overdue", closed))
  expect not is_allowed("", db => db.trials.put("open", closed))
  expect not is_allowed("", db => db.trials.put("overdue", Trial { ..closed, writer_id: "bo" }))
}

test "a closed trial never changes" {
  expect not is_allowed("ann", db => db.trials.remove("closed"))
  expect not is_allowed("ann", db => db.trials.put("closed", trial_by("ann", :open(now, none))))
}
