import calls { Seen }
import tasks
import test_tabs { BrowserTab, css }
import server/scenarios {
  Checkpoint, TestClient, becomes_true, checkpoint, kill, set_peer, start, wait,
}
import ./account { joined, signed_in }
import ./cookies { brown_butter, chill, walnuts }
import ./drafting
import ./helpers {
  batches_of, edit_draft, finish_cookies, first_rating, invite, mailed, make_walnuts_help, offer,
  open_another, open_cookies, open_draft, open_next, progress_of, rate_alike,
}
import ./main { play }
import ./people { disable }
import ./trial_page
import ./volunteering
import ./running

with scenarios

// Ann writes the trial, and the others are members.
data Cast { ann: TestClient, bo: TestClient, cy: TestClient, ed: TestClient, first: Text }

// Bo rates both batches, Cy rates one, Di hands her recipes back, and Ed doesn't volunteer. Returns
// them and round two, which is open.
fn round_with_two_to_invite() -> (Cast, Text) {
  (ann, bo, cy, di, ed) = (joined("ann"), joined("bo"), joined("cy"), joined("di"), joined("ed"))
  first = open_cookies(ann)
  for cook in [bo, cy, di] { offer(cook, first) }
  rate_alike(bo, first)
  _ = cy.send(first_rating(first, batches_of(cy, first)[0].code, 5))
  di.send(Server.volunteering.leave(first, Seen.of(0)))
  second = open_next(ann, first)
  (Cast { ann, bo, cy, ed, first }, second)
}

fn delete_round(writer: TestClient, id: Str) {
  writer.send(Server.running.return_to_draft(id))
  writer.send(Server.drafting.delete(id, Seen.of(writer.send(Server.drafting.plan_to_edit(id)))))
}

const already_invited = "The last round's cooks have already been invited."
const no_cooks = "There are no cooks from a last round to invite."

test "the cooks who still held a pair are mailed once she asks, and aren't dealt anything" {
  play(() => {
    (cast, _) = round_with_two_to_invite()
    since = checkpoint()
    id = open_another(cast.ann, cast.first)
    expect mailed(since).is_empty()

    invite(cast.ann, id)
    expect mailed(since) == ["bo", "cy"]
    for (name, other) in [("bo", "cy"), ("cy", "bo")] {
      mail = since.outgoing_calls("MAIL {name}@example.com")[0]
      expect mail.header("subject") == "Another round has opened"
      expect mail.body.lines() == [
        "Round 2 of “Chocolate chip cookies” has opened. You cooked in the last one, and are invited back:",
        "",
        "https://app.example/trials/{id}",
      ]
      expect not mail.contains("{other}@")
    }

    for cook in [cast.bo, cast.cy] {
      expect cook.send(Server.trial_page.get(id)).content is :volunteering(_, _)
    }
  })
}

test "a closed round's cooks aren't invited to another, even if the first is deleted" {
  play(() => {
    (cast, second) = round_with_two_to_invite()
    sibling = open_another(cast.ann, cast.first)
    invite(cast.ann, second)
    wait(1m)

    since = checkpoint()
    delete_round(cast.ann, second)
    for id in [sibling, open_another(cast.ann, cast.first)] {
      expect invite(cast.ann, id) fails e and e.message == already_invited
    }

    expect mailed(since).is_empty()
  })
}

test "only the cooks of the round just before are invited" {
  play(() => {
    (cast, second) = round_with_two_to_invite()
    if each(false, true) { invite(cast.ann, second) }
    offer(cast.ed, second)
    rate_alike(cast.ed, second)
    wait(1m)

    (since, third) = (checkpoint(), open_next(cast.ann, second))
    invite(cast.ann, third)
    expect mailed(since) == ["ed"]
    expect since.outgoing_calls("MAIL ed@example.com").count(it => it.contains("Round 3 ")) == 1

    fourth = open_next(cast.ann, third)
    expect progress_of(cast.ann, fourth).invitations is :unavailable
    expect invite(cast.ann, fourth) fails e and e.message == no_cooks
  })
}

test "only the writer of a later round that's open can ask" {
  play(() => {
    (cast, second) = round_with_two_to_invite()
    (ann, since) = (cast.ann, checkpoint())
    for other in [cast.bo, signed_in("admin")] {
      expect invite(other, second) fails e and e.kind is :forbidden
    }

    expect invite(ann, open_cookies(ann)) fails e and e.message == no_cooks
    draft = ann.send(Server.drafting.start_next_round(cast.first))
    expect invite(ann, draft) fails e and e.message == "This trial hasn't opened yet."
    ann.send(Server.running.close(second))
    for closed in [cast.first, second] {
      expect invite(ann, closed) fails e and e.message == "This trial has closed."
    }

    expect mailed(since).is_empty()

    // No refusal used the invitations up.
    open_draft(ann, draft)
    invite(ann, draft)
    expect mailed(since) == ["bo", "cy"]
  })
}

test "if she asks several times at once, in two rounds, each cook is mailed once" {
  play(() => {
    (cast, second) = round_with_two_to_invite()
    (ids, since) = ([second, open_another(cast.ann, cast.first)], checkpoint())
    replies = simulate(only: [], () => tasks.map_index(4, i => {
      cast.ann.post_call(Server.inviting.invite_back(ids[i % 2]))
    }))

    expect replies.count(reply => reply.status() == 200) == 1
    expect mailed(since) == ["bo", "cy"]
  })
}

test "whatever goes wrong as she asks, asking again leaves each cook with one invitation" {
  play(() => {
    (cast, second) = round_with_two_to_invite()
    wait(1m)
    (asking, since) = (Server.inviting.invite_back(second), checkpoint())
    _ = simulate(() => cast.ann.post_call(asking))
    _ = cast.ann.post_call(asking)
    wait(30m)

    // A crash can repeat a mail that the relay has taken, but then it's the same message.
    for name in ["bo", "cy"] {
      mails = since.outgoing_calls("MAIL {name}@example.com")
      expect Set.of(mails.map(mail => mail.header("message-id"))).size == 1
      expect not mails[0].header("message-id").is_empty()
    }

    expect progress_of(cast.ann, second).invitations == :sent(["bo", "cy"])
  })
}

test "a cook who is already cooking isn't mailed, unless they've handed their recipes back" {
  play(() => {
    (cast, second) = round_with_two_to_invite()
    offer(cast.bo, second)
    has_left = each(false, true)
    if has_left { cast.bo.send(Server.volunteering.leave(second, Seen.of(0))) }

    since = checkpoint()
    invite(cast.ann, second)
    expect mailed(since).join(" ") == if has_left { "bo cy" } else { "cy" }
  })
}

test "a cook whose account is disabled isn't mailed" {
  play(() => {
    (cast, second) = round_with_two_to_invite()
    disable("cy")
    since = checkpoint()
    invite(cast.ann, second)
    expect mailed(since) == ["bo"]
  })
}

// Walnuts are adopted. Bo ruled them out, Cy has tested chilling and ruled out browning, and Di has
// done the same but not finished. The five who tested walnuts ruled out all the rest. Returns Ann
// and round two, which is open.
fn round_that_suits_only_di() -> (TestClient, Text) {
  (ann, cy, di) = (joined("ann"), joined("cy"), joined("di"))
  first = open_cookies(ann)
  make_walnuts_help(first)
  offer(joined("bo"), first, [walnuts])
  for cook in [cy, di] { offer(cook, first, [brown_butter]) }
  expect finish_cookies(cy, first) == "fridge"
  (ann, open_next(ann, first))
}

test "a cook who couldn't volunteer isn't mailed" {
  play(() => {
    (ann, second) = round_that_suits_only_di()
    since = checkpoint()
    invite(ann, second)
    expect mailed(since) == ["di"]
  })
}

test "a mail that's delayed outlasts a restart, and is sent only if it's still of use" {
  play(() => {
    (cast, second) = round_with_two_to_invite()
    wait(1m)
    since = checkpoint()
    set_peer("smtp", :down)
    invite(cast.ann, second)
    expect mailed(since).is_empty()

    var expected = ""
    match each("bo volunteers", "cy is disabled", "it closes", "it's deleted") {
      "bo volunteers" => {
        offer(cast.bo, second)
        expected = "cy"
      }
      "cy is disabled" => {
        disable("cy")
        expected = "bo"
      }
      "it closes" => cast.ann.send(Server.running.close(second))
      else => delete_round(cast.ann, second)
    }

    kill()
    start([])
    set_peer("smtp", :ok, optional: true)
    wait(30m)
    expect mailed(since).join(" ") == expected
  })
}

test "a mail that's delayed waits while its round is a draft" {
  play(() => {
    (cast, second) = round_with_two_to_invite()
    wait(1m)
    since = checkpoint()
    set_peer("smtp", :down)
    invite(cast.ann, second)
    cast.ann.send(Server.running.return_to_draft(second))
    edit_draft(cast.ann, second, plan => { plan.title = "Better cookies" })
    set_peer("smtp", :ok)
    wait(100h)
    expect mailed(since).is_empty()

    open_draft(cast.ann, second)
    wait(10m)
    expect mailed(since) == ["bo", "cy"]
    expect since.outgoing_calls("MAIL").all(mail => mail.body.contains("“Better cookies”"))
  })
}

// ## The writer's page

const button = "Invite the last round's cooks"

fn awaited(tab: BrowserTab) -> List<Text> { tab.texts(css("#awaited li > div")) }

fn comes_to_await(tab: BrowserTab, names: [Text]) -> Bool {
  becomes_true(5s, () => awaited(tab) == names)
}

test "she presses the button, and then waits for each cook while they aren't cooking"
    with test_tabs {
  play(() => {
    (cast, second) = round_with_two_to_invite()
    (tab, since) = (cast.ann.open_tab("/trials/{second}"), checkpoint())
    expect awaited(tab).is_empty() and not tab.screen().contains("gone out")
    tab.click(button)
    expect mailed(since) == ["bo", "cy"] and not tab.is_visible(button)
    expect tab.is_visible("The invitations have gone out. You're still waiting for:")
    expect awaited(tab) == ["bo", "cy"] and tab.texts(css(".stats dd")) == ["0", "0", "0"]

    offer(cast.bo, second)
    expect comes_to_await(tab, ["cy"])
    cast.bo.send(Server.volunteering.leave(second, Seen.of(0)))
    expect comes_to_await(tab, ["bo", "cy"])
    for cook in [cast.bo, cast.cy] { offer(cook, second) }
    expect comes_to_await(tab, [])
    expect tab.is_visible("The invitations have gone out. You're waiting for nobody.")
    expect mailed(since) == ["bo", "cy"]
  })
}

test "she waits for a cook who came before she asked only if he leaves" with test_tabs {
  play(() => {
    (cast, second) = round_with_two_to_invite()
    offer(cast.bo, second)
    (tab, since) = (cast.ann.open_tab("/trials/{second}"), checkpoint())
    tab.click(button)
    expect mailed(since) == ["cy"] and awaited(tab) == ["cy"]

    cast.bo.send(Server.volunteering.leave(second, Seen.of(0)))
    expect comes_to_await(tab, ["bo", "cy"]) and mailed(since) == ["cy"]
  })
}

test "a stale window, a draft and a restart keep the list, and send nothing" with test_tabs {
  play(() => {
    (cast, second) = round_with_two_to_invite()
    stale = cast.ann.open_tab("/trials/{second}", browser: "phone")
    stale.set_network(:offline)
    tab = cast.ann.open_tab("/trials/{second}")
    tab.click(button)
    wait(1m)

    since = checkpoint()
    stale.click(button)
    stale.set_network(:ok)
    expect becomes_true(20s, () => stale.is_visible(already_invited))
    expect comes_to_await(stale, ["bo", "cy"])

    tab.click("Back to draft")
    kill()
    start([])
    tab.reload()
    tab.click("Open the trial")
    expect awaited(tab) == ["bo", "cy"] and not tab.is_visible(button)
    expect mailed(since).is_empty()
  })
}

test "a round with nobody to invite has neither the button nor the list" with test_tabs {
  play(() => {
    (cast, second) = round_with_two_to_invite()
    (ann, sibling) = (cast.ann, open_another(cast.ann, cast.first))
    invite(ann, second)
    delete_round(ann, second)

    // Its only cook hands the recipes back.
    deserted = open_cookies(ann)
    offer(cast.bo, deserted)
    cast.bo.send(Server.volunteering.leave(deserted, Seen.of(0)))

    for id in [
      sibling,
      open_another(ann, cast.first),
      open_next(ann, deserted),
      open_cookies(ann),
    ] {
      tab = ann.open_tab("/trials/{id}")
      expect tab.is_visible("Your trial is open") and tab.count(css("#last-cooks")) == 0
    }
  })
}

test "a cook's page has no list of those who were invited" with test_tabs {
  play(() => {
    (cast, second) = round_with_two_to_invite()
    invite(cast.ann, second)
    if each(false, true) { offer(cast.bo, second) }
    tab = cast.bo.open_tab("/trials/{second}")
    expect tab.is_visible("Round 2") and tab.count(css("#last-cooks")) == 0
    expect not tab.received_text().contains(`"cy"`)
  })
}

test "her list doesn't tell her who couldn't volunteer, or whose account is disabled"
    with test_tabs {
  play(() => {
    (ann, second) = round_that_suits_only_di()
    disable("di")
    (tab, since) = (ann.open_tab("/trials/{second}"), checkpoint())
    tab.click(button)
    expect mailed(since).is_empty()
    expect awaited(tab) == ["bo", "cook0", "cook1", "cook2", "cook3", "cook4", "cy", "di"]
  })
}
