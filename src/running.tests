import server/scenarios { TestClient, kill, start, wait }
import ./account { joined, signed_in }
import ./cookies
import ./drafting
import ./listings
import ./main { play }
import ./trial { Stage }

with scenarios

// Opens the cookie example, and returns its id.
pub fn open_cookies(writer: TestClient, deadline: Moment? = none) -> Text {
  id = writer.send(Server.drafting.start_from_example())
  writer.send(Server.running.open(id, Seen.of(cookies.example()), deadline))
  id
}

fn newest_stage(writer: TestClient) -> Stage {
  writer.send(Server.listings.kitchen()).writing[0].stage
}

fn moving(from: Moment?, to: Moment?) -> Edit<Schedule> {
  Edit.of(Schedule { deadline: from }, Schedule { deadline: to })
}

test "a draft doesn't open if it's unfinished, has changed meanwhile, or would be overdue" {
  play(() => {
    (ann, seen, bare) = (joined("ann"), Seen.of(cookies.example()), Plan { title: "Toast" })
    id = ann.send(Server.drafting.start_from_example())
    expect ann.send(Server.running.open(id, seen, Clock.now())) fails e
      and e.message == "That time has already passed."
    _ = ann.send(Server.drafting.save(id, Edit.of(cookies.example(), bare)))
    expect ann.send(Server.running.open(id, seen, none)) fails e and e.code == "changed_elsewhere"
    expect ann.send(Server.running.open(id, Seen.of(bare), none)) fails e
      and e.message == "Add at least one change to try."
  })
}

test "an open trial can't be edited or deleted until it's a draft again" {
  play(() => {
    ann = joined("ann")
    id = open_cookies(ann)
    saving = Server.drafting.save(id, Edit.of(cookies.example(), Plan { title: "Toast" }))
    deleting = Server.drafting.delete(id, Seen.of(cookies.example()))
    expect ann.send(saving) fails e and e.message == "This trial isn't a draft any more."
    expect ann.send(deleting) fails e and e.message == "This trial isn't a draft any more."
    ann.send(Server.running.return_to_draft(id))
    ann.send(deleting)
  })
}

test "only its writer can run a trial, and not even she can reopen it" {
  play(() => {
    ann = joined("ann")
    id = open_cookies(ann)
    rescheduling = Server.running.reschedule(id, moving(none, Clock.now() + 1h))
    for other in [joined("bo"), signed_in("admin")] {
      expect other.send(Server.running.close(id)) fails e and e.kind is :forbidden
      expect other.send(Server.running.return_to_draft(id)) fails e and e.kind is :forbidden
      expect other.send(rescheduling) fails e and e.kind is :forbidden
    }

    ann.send(Server.running.close(id))
    expect ann.send(rescheduling) fails e and e.message == "This trial has closed."
    expect ann.send(Server.running.return_to_draft(id)) fails e
      and e.message == "This trial has closed."
  })
}

test "a trial closes at its latest deadline, even if the server was down then" {
  play(() => {
    (ann, first) = (joined("ann"), Clock.now() + 10m)
    id = open_cookies(ann, first)
    _ = ann.send(Server.running.reschedule(id, moving(first, first + 10m)))
    wait(15m)
    expect newest_stage(ann) is :open(_, _)
    kill()
    wait(1h)
    start([])
    wait(5s)
    expect newest_stage(ann) == :closed(first + 10m)
  })
}
