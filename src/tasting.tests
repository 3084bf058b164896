import calls { ExportCall, Seen }
import test_tabs { css }
import server/scenarios { TestClient, becomes_true, kill, start, wait }
import ../share/rating { Note, Score }
import ../share/recipe { Recipe }
import ./account { joined }
import ./cookies
import ./helpers { Interruption, bake, batches_of, first_rating, interrupt, offer, open_cookies }
import ./main { play }
import ./volunteering
import ./running

with scenarios

fn scores_of(cook: TestClient, id: Str) -> List<Score?> {
  batches_of(cook, id).map(batch => batch.rating?.score)
}

// dealing.tests tries the coin. This tries that the server tosses it afresh for each cook.
test "about half of the cooks bake the changed batch first" {
  play(() => {
    id = open_cookies(joined("ann"))
    var changed_first = 0
    for number in 0..40 {
      cook = joined("cook{number}")
      bake(cook, id, cookies.chill)
      if batches_of(cook, id)[0].recipe != Recipe(cookies.example(), []) { changed_first += 1 }
    }

    expect 8 <= changed_first <= 32
  })
}

test "a cook rates both batches, and revises one" with test_tabs {
  play(() => {
    (bo, id) = (joined("bo"), open_cookies(joined("ann")))
    offer(bo, id)
    tab = bo.open_tab("/trials/{id}")
    tab.click("Save my rating")
    expect tab.is_visible("Choose a score from 1 to 9.")
    tab.click("7: Like moderately")
    tab.type("Tasting note", "Chewy")
    tab.click("Save my rating")
    tab.click("My kitchen")
    expect tab.texts(css("#cooking .status")) == ["1 batch left to rate"]
      and tab.is_visible("1 cook")

    // It now opens at the batch that's left.
    tab.click("Chocolate chip cookies")
    expect tab.value("Tasting note") == ""
    tab.click("4: Dislike slightly")
    tab.click("Save my rating")
    expect tab.texts(css("[role=tab] .badge")) == ["Rated 7", "Rated 4"]
    expect tab.has_text(css(".alert"), "your pair counts")

    tab.click(css("[role=tab] .badge", text: "Rated 7"))
    expect tab.value("Tasting note") == "Chewy" and tab.is_checked("7: Like moderately")
    tab.click("8: Like very much")
    tab.click("Update my rating")
    kill()
    start([])
    expect scores_of(bo, id) == [8, 4]
  })
}

test "a half-written rating is kept while the cook rates the other batch" with test_tabs {
  play(() => {
    (bo, id) = (joined("bo"), open_cookies(joined("ann")))
    offer(bo, id)
    tab = bo.open_tab("/trials/{id}")
    tab.type("Tasting note", "Crisp")
    tab.click("Save my rating")
    expect tab.count(css(".field-error")) == 1

    tab.click(css("[role=tab]:last-child"))
    tab.click("3: Dislike moderately")
    tab.click("Save my rating")
    tab.click("On to batch {batches_of(bo, id)[0].code}")
    expect tab.value("Tasting note") == "Crisp" and scores_of(bo, id) == [none, 3]
  })
}

test "a cook who tastes side by side keeps both unsent ratings, whatever interrupts them"
    with test_tabs {
  play(() => {
    (bo, id) = (joined("bo"), open_cookies(joined("ann")))
    offer(bo, id)
    var tab = bo.open_tab("/trials/{id}")
    tab.click("7: Like moderately")
    tab.type("Tasting note", "Crisp")
    tab.click(css("[role=tab]:last-child"))
    tab.click("3: Dislike moderately")
    tab.type("Tasting note", "Soggy")
    tab = interrupt(bo, tab, Interruption.all[each(0..4)])

    tab.click("Save my rating")
    tab.click(css("[role=tab]:last-child"))
    tab.click("Save my rating")
    expect batches_of(bo, id).map(batch => batch.rating)
      == [Rating { score: 7, note: "Crisp" }, Rating { score: 3, note: "Soggy" }]
  })
}

test "nobody can rate a batch that isn't theirs, or rate late" {
  play(() => {
    (ann, bo) = (joined("ann"), joined("bo"))
    id = open_cookies(ann, Clock.now() + 10m)
    offer(bo, id)
    codes = batches_of(bo, id).map(batch => batch.code)
    wrong: Code = [100, 101, 102].first_where(code => not codes.has(code)) else never
    expect bo.send(first_rating(id, wrong, 9)) fails e
      and e.message == "Batch {wrong} isn't one of your two."
    expect joined("cy").send(first_rating(id, codes[0], 9)) fails e
      and e.message == "You aren't cooking in this trial."
    expect ann.send(first_rating(id, codes[0], 9)) fails e and e.kind is :forbidden
    wait(10m)
    expect bo.send(first_rating(id, codes[0], 9)) fails e and e.message == "This trial has closed."
  })
}

test "leaving removes a cook's ratings, but not from a screen that hasn't shown them" {
  play(() => {
    (bo, id) = (joined("bo"), open_cookies(joined("ann")))
    offer(bo, id)
    dealt = batches_of(bo, id)
    _ = bo.send(first_rating(id, dealt[0].code, 9))
    expect bo.send(Server.volunteering.leave(id, Seen.of(0))) fails e
      and e.code == "changed_elsewhere"
    bo.send(Server.volunteering.leave(id, Seen.of(1)))
    expect bo.send(first_rating(id, dealt[1].code, 9)) fails e and e.kind is :forbidden
    offer(bo, id)
    expect batches_of(bo, id) == dealt
  })
}

test "a cook gets one pair and one rating, whatever the network does" with test_tabs {
  play(() => {
    (bo, id) = (joined("bo"), open_cookies(joined("ann")))
    tab = bo.open_tab("/trials/{id}")
    tab.set_network(each(:lost_reply(1), :repeat(5s)), only: "/_calls/volunteering/volunteer")
    tab.click("Deal my two recipes")
    wait(45s)
    tab.click("7: Like moderately")
    tab.set_network(each(:lost_reply(1), :repeat(5s)), only: "/_calls/tasting/rate")
    tab.click("Save my rating")
    wait(45s)
    expect scores_of(bo, id) == [7, none] and tab.is_visible("Update my rating")
    expect not tab.screen().contains("already") and tab.count(css(".form-error")) == 0
  })
}

test "a cook whose rating is overtaken by the closing is told so" with test_tabs {
  play(() => {
    (ann, bo) = (joined("ann"), joined("bo"))
    id = open_cookies(ann)
    offer(bo, id)
    tab = bo.open_tab("/trials/{id}")
    tab.click("7: Like moderately")
    tab.set_network(:late_request(2s))
    tab.click("Save my rating")
    ann.send(Server.running.close(id))
    expect becomes_true(10s, () => tab.has_text(css("#notices"), "This trial has closed."))
  })
}

test "a rating is saved once, even if the server crashes or its disk fails" {
  set_time_limit(5m)
  play(() => {
    (bo, id) = (joined("bo"), open_cookies(joined("ann")))
    offer(bo, id)
    rating = first_rating(id, batches_of(bo, id)[0].code, 7)
    same_call = bo.with_header("idempotency-key", "first-rating")
    _ = simulate(() => same_call.post_call(rating))
    _ = same_call.send(rating)
    expect scores_of(bo, id) == [7, none]
  })
}
