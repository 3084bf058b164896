import calls { Edit, Seen }
import server/scenarios { checkpoint, last_as_reply, wait }
import ../share/plan { Plan }
import ./account { joined }
import ./cookies
import ./drafting
import ./helpers { join_cookies, open_cookies }
import ./main { play }
import ./volunteering
import ./running

test "however a trial closes, each cook who stayed is mailed a link once" with scenarios {
  play(() => {
    (ann, leaver) = (joined("ann"), joined("cy"))
    id = open_cookies(ann, Clock.now() + 1m)
    join_cookies(joined("bo"), id)
    join_cookies(leaver, id)
    leaver.send(Server.volunteering.leave(id, Seen.of(0)))

    since = checkpoint()
    if each(true, false) { ann.send(Server.running.close(id)) }
    wait(2m)
    to_bo = since.outgoing_calls("MAIL bo@example.com")
    expect to_bo.size == 1 and last_as_reply(to_bo).contains("https://app.example/trials/{id}")
    expect to_bo[0].header("subject") == "The results are in"
    expect to_bo[0].body.lines() == [
      "“Chocolate chip cookies” has closed. See which batch was which, and what helped:",
      "",
      "https://app.example/trials/{id}",
    ]
    expect since.outgoing_calls("MAIL cy@example.com").is_empty()
  })
}

test "every cook is mailed, whatever is in the title" with scenarios {
  play(() => {
    ann = joined("ann")
    plan = Plan { ..cookies.example(), title: each("Crêpes 🥞", "a\r\n.\r\nQUIT", "a\u{0}b\rc") }
    id = ann.send(Server.drafting.start_from_example())
    _ = ann.send(Server.drafting.save(id, Edit.of(cookies.example(), plan)))
    ann.send(Server.running.open(id, Seen.of(plan), none))
    names = ["bo", "cy", "di"]
    for name in names { join_cookies(joined(name), id) }

    since = checkpoint()
    ann.send(Server.running.close(id))
    wait(2m)
    for name in names {
      expect since.outgoing_calls("MAIL {name}@example.com").size == 1
    }
  })
}
