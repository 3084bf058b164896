import calls { Edit, Seen }
import server/scenarios { checkpoint, last_as_reply, wait }
import ../share/plan { Plan }
import ./account { joined }
import ./cookies
import ./helpers { bake, offer, open_cookies, open_plan, results_of }
import ./main { play }
import ./people { disable }
import ./volunteering
import ./running

test "however a trial closes, each cook who stayed is mailed a link once" with scenarios {
  play(() => {
    (ann, leaver) = (joined("ann"), joined("cy"))
    id = open_cookies(ann, Clock.now() + 1m)
    offer(joined("bo"), id)
    offer(leaver, id)
    leaver.send(Server.volunteering.leave(id, Seen.of(0)))

    since = checkpoint()
    if each(true, false) { ann.send(Server.running.close(id)) }
    wait(2m)
    to_bo = since.outgoing_calls("MAIL bo@example.com")
    expect to_bo.size == 1 and last_as_reply(to_bo).contains("https://app.example/trials/{id}")
    expect to_bo[0].header("subject") == "The results are in"
    expect to_bo[0].body.lines() == [
      "“Chocolate chip cookies” has closed. See which batch was which, and what helped:",
      "",
      "https://app.example/trials/{id}",
    ]
    expect since.outgoing_calls("MAIL cy@example.com").is_empty()
  })
}

test "a disabled cook's pair still counts, but they aren't mailed" with scenarios {
  play(() => {
    ann = joined("ann")
    id = open_cookies(ann)
    bake(joined("cy"), id, cookies.chill, usual: 5, changed: 7)
    bake(joined("bo"), id, cookies.chill, usual: 5, changed: 6)
    disable("cy")

    since = checkpoint()
    ann.send(Server.running.close(id))
    wait(2m)
    chilling = results_of(ann, id).findings[0]
    expect chilling.id == cookies.chill
    expect chilling.effect.testers == 2 and chilling.effect.average == 1.50
    expect since.outgoing_calls("MAIL bo@example.com").map(mail => Text(mail.header("subject")))
      == ["The results are in"]
    expect since.outgoing_calls("MAIL cy@example.com").is_empty()
  })
}

test "every cook is mailed, whatever is in the title" with scenarios {
  play(() => {
    ann = joined("ann")
    plan = Plan { ..cookies.example(), title: each("Crêpes 🥞", "a\r\n.\r\nQUIT", "a\u{0}b\rc") }
    id = open_plan(ann, plan)
    names = ["bo", "cy", "di"]
    for name in names { offer(joined(name), id) }

    since = checkpoint()
    ann.send(Server.running.close(id))
    wait(2m)
    for name in names {
      expect since.outgoing_calls("MAIL {name}@example.com").size == 1
    }
  })
}
