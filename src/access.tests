import calls { Edit, Seen }
import server/access_test { Customer }
import server/scenarios { TestClient, anonymous, set_disk_fault, wait }
import server/two_worlds { Worlds }
import ../share/closing { Loss }
import ./account { joined, signed_in }
import ./cookies { brown_butter, chill, walnuts }
import ./drafting
import ./helpers {
  bake, batches_of, draft_plan, first_rating, invite, make_walnuts_help, offer, open_another,
  open_cookies, open_draft, open_next,
}
import ./main { play }
import ./people { invited }
import ./running { Schedule }
import ./trial_page
import ./volunteering

// This fails if a user can see or change what's another's, or use what's only for staff. It finds
// each export by itself. What the app is meant to share is listed here.
test "each route keeps users apart" with scenarios {
  set_time_limit(5m)
  access_test.run(play, set_up_users, [
    :shared("/_calls/account/join"),
    :shared("/_calls/reset/*"),

    // Anyone may find a trial that has opened, and volunteer. The tests below cover what it hides.
    :shared("/_calls/listings/open_trials /_calls/listings/closed_trials /_calls/trial_page/get"),
    :shared("/_calls/volunteering/volunteer"),
  ])
}

// The test above lets a `:shared` route send anything. Each of these plays a scene twice, changing
// only a secret, and fails if any route then sends an outsider something different.
test "only staff can tell what a member's email address is" with scenarios {
  set_time_limit(5m)
  two_worlds.run(play, worlds => {
    (admin, (bo, _)) = (signed_in("admin"), invited("bo"))
    id = open_cookies(admin)

    // Bo leaves and comes back, so that two_worlds has a call of volunteering/leave to copy.
    bake(bo, id, chill, usual: 5)
    bo.send(Server.volunteering.leave(id, Seen.of(1)))
    bake(bo, id, chill, usual: 5)
    _ = worlds.secretly_either(
      owner: admin,
      outsiders: [bo, anonymous()],
      () => admin.post_call(Server.people.invite("Ann", "ann@example.com", :member)),
      () => admin.post_call(Server.people.invite("Ann", "amy@example.com", :member)),
    )
  })
}

// The writer is invited in these, so that two_worlds has a call of reset/set_password to copy.
test "until closing, nobody else can tell how a cook rated" with scenarios {
  set_time_limit(10m)
  two_worlds.run(
    play,
    worlds => {
      (ann, bo, cy) = (invited("ann").0, joined("bo"), joined("cy"))
      id = open_cookies(ann)
      bake(cy, id, chill, usual: 5, changed: 6)
      bake(bo, id, chill, usual: 5)
      finish_in_secret(edit worlds, bo, id, outsiders: [ann, cy, signed_in("admin")])
    },
    except: ["POST /_calls/running/close"],
  )
}

test "leaving and coming back tells a cook nothing of another's rating" with scenarios {
  set_time_limit(10m)
  two_worlds.run(
    play,
    worlds => {
      (ann, bo, returner, leaver) = (invited("ann").0, joined("bo"), joined("cy"), joined("di"))
      id = open_cookies(ann)
      for cook in [bo, returner, leaver] {
        bake(cook, id, chill, usual: 5, changed: 6)
        cook.send(Server.volunteering.leave(id, Seen.of(2)))
      }

      bake(bo, id, chill, usual: 5)
      finish_in_secret(edit worlds, bo, id, outsiders: [ann, returner, leaver])
      bake(returner, id, chill, usual: 5, changed: 6)
      expect leaver.send(first_rating(id, batches_of(bo, id)[0].code, 9)) fails _
    },
    except: ["POST /_calls/running/close"],
  )
}

test "a rating stays sealed between the deadline and the closing" with scenarios {
  set_time_limit(10m)
  two_worlds.run(play, worlds => {
    (ann, bo, cy, onlooker) = (invited("ann").0, joined("bo"), joined("cy"), joined("di"))
    id = open_cookies(ann, Clock.now() + 10m)
    bake(cy, id, chill, usual: 5, changed: 6)
    bake(bo, id, chill, usual: 5)
    finish_in_secret(edit worlds, bo, id, outsiders: [ann, cy, onlooker])

    // The gap usually lasts a moment. With a full disk, the closing can't be saved.
    set_disk_fault(:full)
    wait(11m)
    expect offer(onlooker, id) fails e and e.message == "This trial has closed."
    expect ann.send(Server.drafting.start_next_round(id)) fails e
      and e.message == "The results are sealed until closing."
    expect batches_of(cy, id).size == 2
  })
}

// The cook loves their last batch in one world, and hates it in the other.
fn finish_in_secret(edit worlds: Worlds, cook: TestClient, id: Str, outsiders: [TestClient]) {
  code = (batches_of(cook, id).first_where(batch => batch.rating is none) else never).code
  _ = worlds.secretly_either(
    owner: cook,
    outsiders: outsiders,
    () => cook.post_call(first_rating(id, code, 9, "Superb")),
    () => cook.post_call(first_rating(id, code, 1, "Like cardboard")),
  )
}

test "until closing, a cook who has a pair can't tell what another is dealt" with scenarios {
  set_time_limit(10m)
  two_worlds.run(play, worlds => {
    (bo, cy, id) = (joined("bo"), joined("cy"), open_cookies(invited("ann").0))
    offer(cy, id)
    seen: Seen<List<Change>> = Seen.of(cookies.example().changes)
    _ = worlds.secretly_either(
      owner: bo,
      outsiders: [cy],
      () => bo.post_call(Server.volunteering.volunteer(id, seen, [chill, walnuts])),
      () => bo.post_call(Server.volunteering.volunteer(id, seen, [brown_butter])),
    )
    _ = cy.send(first_rating(id, batches_of(cy, id)[0].code, 5))
  })
}

// The other changes have a cook each, so Bo tests browning whatever he rules out. For what the
// writer can work out when that isn't so, see progress.tests.
test "not even the writer can tell what a cook ruled out, if they test the same change"
    with scenarios {
  set_time_limit(10m)
  is_closed = each(false, true)
  two_worlds.run(play, worlds => {
    (ann, bo, cy, later) = (invited("ann").0, joined("bo"), joined("cy"), joined("ed"))
    id = open_cookies(ann)
    bake(cy, id, chill, usual: 5, changed: 6)
    bake(joined("di"), id, walnuts)
    seen: Seen<List<Change>> = Seen.of(cookies.example().changes)
    _ = worlds.secretly_either(
      owner: bo,
      outsiders: [ann, later],
      () => bo.post_call(Server.volunteering.volunteer(id, seen, [chill, walnuts])),
      () => bo.post_call(Server.volunteering.volunteer(id, seen, [])),
    )
    for batch in batches_of(bo, id) { _ = bo.send(first_rating(id, batch.code, 7)) }
    offer(later, id)
    _ = later.send(first_rating(id, batches_of(later, id)[0].code, 5))
    if is_closed { ann.send(Server.running.close(id)) }
  })
}

// Here too, Bo tests browning in the first round whatever he rules out.
test "a later round tells nobody else what a cook ruled out" with scenarios {
  set_time_limit(10m)
  is_adopted = each(false, true)
  two_worlds.run(play, worlds => {
    (ann, bo, cy) = (invited("ann").0, joined("bo"), joined("cy"))
    first = open_cookies(ann)
    bake(cy, first, chill)
    if is_adopted { make_walnuts_help(first) } else { bake(joined("di"), first, walnuts) }
    (seen, later) = (Seen<List<Change>>.of(cookies.example().changes), joined("ed"))
    _ = worlds.secretly_either(
      owner: bo,
      outsiders: [ann, later],
      () => bo.post_call(Server.volunteering.volunteer(first, seen, [walnuts])),
      () => bo.post_call(Server.volunteering.volunteer(first, seen, [])),
    )
    second = open_next(ann, first)
    offer(later, second)
    _ = later.send(first_rating(second, batches_of(later, second)[0].code, 5))
  })
}

// Walnuts are adopted, so Bo is mailed in only one of the worlds.
test "inviting the cooks back doesn't tell the writer which of them can volunteer" with scenarios {
  set_time_limit(10m)
  has_asked = each(false, true)
  two_worlds.run(play, worlds => {
    (ann, bo, cy) = (invited("ann").0, joined("bo"), joined("cy"))
    first = open_cookies(ann)
    bake(cy, first, chill)
    make_walnuts_help(first)
    seen: Seen<List<Change>> = Seen.of(cookies.example().changes)
    _ = worlds.secretly_either(
      owner: bo,
      outsiders: [ann],
      () => bo.post_call(Server.volunteering.volunteer(first, seen, [walnuts])),
      () => bo.post_call(Server.volunteering.volunteer(first, seen, [])),
    )
    second = open_next(ann, first)
    if has_asked { invite(ann, second) }
    wait(1m)
    _ = ann.send(Server.trial_page.get(second))
  })
}

// Bo and Cy have a pair each in the first round. Two more have been started from that, and one of
// them has closed.
test "no other round gives away a rating in one that's open" with scenarios {
  set_time_limit(10m)
  two_worlds.run(
    play,
    worlds => {
      (ann, bo, cy, di) = (invited("ann").0, joined("bo"), joined("cy"), joined("di"))
      first = open_cookies(ann)
      for cook in [bo, cy] { bake(cook, first, chill, usual: 5, changed: 6) }
      ann.send(Server.running.close(open_next(ann, first)))
      open = open_another(ann, first)
      bake(di, open, chill, usual: 5)
      finish_in_secret(edit worlds, di, open, outsiders: [ann, bo])
      _ = ann.send(
        Server.drafting.retried_changes(ann.send(Server.drafting.start_next_round(first)))
      )
    },
    except: ["POST /_calls/running/close"],
  )
}

test "until closing, a cook can't tell the wording of a change that they weren't dealt"
    with scenarios {
  set_time_limit(10m)
  two_worlds.run(play, worlds => {
    (ann, bo) = (invited("ann").0, joined("bo"))
    id = ann.send(Server.drafting.start_from_example())
    _ = worlds.secretly_either(
      owner: ann,
      outsiders: [bo],
      () => ann.post_call(Server.drafting.save(id, rewording_walnuts("Toast the walnuts."))),
      () => ann.post_call(Server.drafting.save(id, rewording_walnuts("Grind them."))),
    )
    open_draft(ann, id)
    offer(bo, id, [walnuts])
    _ = bo.send(first_rating(id, batches_of(bo, id)[0].code, 5))
  })
}

fn rewording_walnuts(wording: Str) -> Edit<Plan> {
  var plan = cookies.example()
  plan.steps[3].changed = wording
  Edit.of(cookies.example(), plan)
}

// List what a lower role may use after `except`, so that a route that's added later is refused too.
const only_for_admins = """
  /_calls/people/* except /_calls/people/list /_calls/people/invite /_calls/people/withdraw
  /_calls/people/set_disabled
  """

// This is called for each of two users, on one server. If the test can't make an export work, it
// prints a line to add here, and a release waits for that.
fn set_up_users(name: Str) -> Customer {
  (user, signed_out, admin) = (joined(name), joined("old-{name}"), signed_in("admin"))
  expect signed_out.post("/_calls/sign_out", "").status() == 204
  ((clerk, _), (leaver, leaver_id)) =
    (invited("clerk-{name}", :staff), invited("left-{name}", :staff))
  cook = joined("cook-{name}")
  set_up_trials(name, user, cook)
  Customer {
    people: [user, cook],
    staff: [copy admin, copy clerk],  // They may see every user's data.
    staff_only: ["/_calls/people/*"],
    refused: [(signed_out, "/_calls/account/my_name"), (clerk, only_for_admins)],
    leavers: [(leaver, admin.new_call(Server.people.set_disabled(leaver_id, true)))],
  }
}

// Gives the writer a draft, an open trial with no cooks, one that's half rated, a closed one and
// a draft of its next round. Two later rounds are open, and she has invited the cook back to one.
fn set_up_trials(name: Str, writer: TestClient, cook: TestClient) {
  var plan = Plan { ..cookies.example(), title: "Cookies by {name}" }
  plan.steps[4].changed = "Chill it as {name} does."
  ids = List.filled_by(6, _ => draft_plan(writer, plan))
  deadline = Clock.now() + 240h
  for id in ids[1..] { open_draft(writer, id, deadline) }

  no_deadline = Edit.of(Schedule { deadline }, Schedule { deadline: none })
  _ = writer.send(Server.running.reschedule(ids[1], no_deadline))
  bake(cook, ids[2], chill, changed: 7, note_on_changed: "Tasted by {name}")
  writer.send(Server.running.close(ids[3], accepted: Loss {
    unfinished: 0,
    untested: plan.change_ids(),
  }))

  _ = writer.send(Server.drafting.start_next_round(ids[3]))
  for id in ids[4..] { bake(cook, id, chill) }
  invite(writer, open_next(writer, ids[4]))
  _ = open_next(writer, ids[5])
}
