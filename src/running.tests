import test_tabs { BrowserTab, css }
import time
import server/scenarios { TestClient, kill, start, wait }
import ./account { joined, signed_in }
import ./cookies
import ./drafting
import ./listings
import ./helpers { batches_of, offer, open_cookies }
import ./main { play }
import ./trial { Stage }

with scenarios

fn newest_stage(writer: TestClient) -> Stage {
  writer.send(Server.listings.kitchen()).writing[0].stage
}

fn moving(from: Moment?, to: Moment?) -> Edit<Schedule> {
  Edit.of(Schedule { deadline: from }, Schedule { deadline: to })
}

test "a draft doesn't open if it's unfinished, has changed meanwhile, or would be overdue" {
  play(() => {
    (ann, seen, bare) = (joined("ann"), Seen.of(cookies.example()), Plan { title: "Toast" })
    id = ann.send(Server.drafting.start_from_example())
    expect ann.send(Server.running.open(id, seen, Clock.now())) fails e
      and e.message == "That time has already passed."
    _ = ann.send(Server.drafting.save(id, Edit.of(cookies.example(), bare)))
    expect ann.send(Server.running.open(id, seen, none)) fails e and e.code == "changed_elsewhere"
    expect ann.send(Server.running.open(id, Seen.of(bare), none)) fails e
      and e.message == "Add at least one change to try."
  })
}

test "an open trial can't be edited or deleted until it's a draft again" {
  play(() => {
    ann = joined("ann")
    id = open_cookies(ann)
    saving = Server.drafting.save(id, Edit.of(cookies.example(), Plan { title: "Toast" }))
    deleting = Server.drafting.delete(id, Seen.of(cookies.example()))
    expect ann.send(saving) fails e and e.message == "This trial isn't a draft any more."
    expect ann.send(deleting) fails e and e.message == "This trial isn't a draft any more."
    ann.send(Server.running.return_to_draft(id))
    ann.send(deleting)
  })
}

test "only its writer can run a trial, and not even she can reopen it" {
  play(() => {
    ann = joined("ann")
    id = open_cookies(ann)
    rescheduling = Server.running.reschedule(id, moving(none, Clock.now() + 1h))
    for other in [joined("bo"), signed_in("admin")] {
      expect other.send(Server.running.close(id)) fails e and e.kind is :forbidden
      expect other.send(Server.running.return_to_draft(id)) fails e and e.kind is :forbidden
      expect other.send(rescheduling) fails e and e.kind is :forbidden
    }

    ann.send(Server.running.close(id))
    expect ann.send(rescheduling) fails e and e.message == "This trial has closed."
    expect ann.send(Server.running.return_to_draft(id)) fails e
      and e.message == "This trial has closed."
  })
}

test "a trial closes at its latest deadline, even if the server was down then" {
  play(() => {
    (ann, first) = (joined("ann"), Clock.now() + 10m)
    id = open_cookies(ann, first)
    _ = ann.send(Server.running.reschedule(id, moving(first, first + 10m)))
    wait(15m)
    expect newest_stage(ann) is :open(_, _)
    kill()
    wait(1h)
    start([])
    wait(5s)
    expect newest_stage(ann) == :closed(first + 10m)
  })
}

test "a deadline can't be moved into the past, and closes nothing once it's removed" {
  play(() => {
    (ann, bo, deadline) = (joined("ann"), joined("bo"), Clock.now() + 10m)
    id = open_cookies(ann, deadline)
    expect ann.send(Server.running.reschedule(id, moving(deadline, Clock.now() - 1m))) fails e
      and e.message == "That time has already passed."
    expect newest_stage(ann) is :open(_, kept) and kept == deadline

    _ = ann.send(Server.running.reschedule(id, moving(deadline, none)))
    wait(15m)
    expect newest_stage(ann) is :open(_, none)
    offer(bo, id)
    expect batches_of(bo, id).size == 2
  })
}

test "a writer opens a trial, moves its deadline and closes it early" with test_tabs {
  play(() => {
    tab = joined("ann").open_tab("/new")
    tab.click("Try the cookie example")
    tab.type("Deadline, if any", "2027-02-28T18:00")
    tab.click("Open the trial")
    expect tab.is_visible("That time has already passed.")
    tab.type("Deadline, if any", "2027-03-07T18:00")
    tab.click("Open the trial")
    expect tab.has_text(css("#byline"), "By ann · Closes Mar 7, 2027, 6:00")

    tab.click("Copy the link for cooks")
    expect tab.copied() is some(link) and link.starts_with("http") and link.ends_with(tab.address())
    tab.type("Deadline, if any", "2027-03-09T18:00")
    tab.click("Save the deadline")
    expect tab.has_text(css("#byline"), "Closes Mar 9, 2027")

    tab.click("Close the trial")
    tab.click("Close and show results")
    expect tab.texts(css("#byline")) == ["By ann · Closed Mar 1, 2027"]
  })
}

// Ann opens the cookies until 7 March at 18:00, and goes back to a draft to edit their title.
fn back_in_draft(ann: TestClient) -> BrowserTab {
  tab = ann.open_tab("/new")
  tab.click("Try the cookie example")
  tab.type("Deadline, if any", "2027-03-07T18:00")
  tab.click("Open the trial")
  tab.click("Back to draft")
  tab.click("Edit the draft")
  tab.type("Title", "Cookies")
  tab.click("Save the draft")
  tab
}

const march_7 = time.parse("2027-03-07T18:00:00Z") else panic("that's a time")

test "a trial that went back to a draft still closes at its deadline" with test_tabs {
  play(() => {
    ann = joined("ann")
    first_tab = back_in_draft(ann)
    address = first_tab.address()
    first_tab.close()
    kill()
    start([])
    other_browser = signed_in("ann")
    tab = other_browser.open_tab(address)
    expect tab.value("Deadline, if any") == "2027-03-07T18:00"
    tab.click("Open the trial")
    tab.close()

    wait(march_7 - Clock.now() - 1m)
    expect newest_stage(ann) is :open(_, _)
    wait(2m)
    expect newest_stage(ann) == :closed(march_7)
    next = ann.open_tab(address)
    next.click("Draft another round")
    next.click("Cancel")
    expect next.value("Deadline, if any") == ""
  })
}

test "a draft outlasts its deadline, which has to be moved or cleared before it opens"
    with test_tabs {
  play(() => {
    (ann, bo) = (joined("ann"), joined("bo"))
    first_tab = back_in_draft(ann)
    address = first_tab.address()
    first_tab.close()
    wait(march_7 + 15h - Clock.now())
    expect bo.open_tab(address)
      .is_visible("There's no such trial. Its writer may have taken it down.")
    expect bo.send(Server.listings.closed_trials("")).notices.is_empty()

    tab = ann.open_tab(address)
    tab.click("Open the trial")
    expect tab.texts(css(".field-error")) == ["That time has already passed."]
    tab.type("Deadline, if any", "")
    tab.click("Open the trial")
    expect newest_stage(ann) is :open(_, none)
    tab.click("Back to draft")
    expect tab.is_visible("Open the trial") and tab.value("Deadline, if any") == ""
  })
}

// In New York, the clocks show 1:30 twice on that night.
test "a kept deadline is the latest one, and doesn't move with the browser's time zone"
    with test_tabs {
  play(() => {
    deadline = time.parse(each("2027-11-07T05:30:00Z", "2027-11-07T06:30:00Z")) else never
    ann = joined("ann")
    id = open_cookies(ann, march_7)
    _ = ann.send(Server.running.reschedule(id, moving(march_7, deadline)))
    ann.send(Server.running.return_to_draft(id))
    test_tabs.open_blank_tab(browser: "laptop").set_time_zone("America/New_York")
    tab = ann.open_tab("/trials/{id}", browser: "laptop")
    expect tab.value("Deadline, if any") == "2027-11-07T01:30"
    tab.click("Open the trial")
    expect newest_stage(ann) is :open(_, kept) and kept == deadline
  })
}

test "a writer moves a kept deadline, and finds the new one when she goes back again"
    with test_tabs {
  play(() => {
    ann = joined("ann")
    tab = back_in_draft(ann)
    tab.type("Deadline, if any", "2027-03-08T18:00")
    tab.click("Open the trial")
    expect newest_stage(ann) is :open(_, moved) and moved == march_7 + 24h
    tab.click("Back to draft")
    expect tab.is_visible("Open the trial") and tab.value("Deadline, if any") == "2027-03-08T18:00"
  })
}
