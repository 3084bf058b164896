import calls { Seen }
import server/scenarios { checkpoint, last_as_reply, wait }
import ./account { joined }
import ./main { play }
import ./running { open_cookies }
import ./volunteering { join_cookies }

test "however a trial closes, each cook who stayed is mailed a link once" with scenarios {
  play(() => {
    (ann, leaver) = (joined("ann"), joined("cy"))
    id = open_cookies(ann, Clock.now() + 1m)
    join_cookies(joined("bo"), id)
    join_cookies(leaver, id)
    leaver.send(Server.volunteering.leave(id, Seen.of(0)))

    since = checkpoint()
    if each(true, false) { ann.send(Server.running.close(id)) }
    wait(2m)
    to_bo = since.outgoing_calls("MAIL bo@example.com")
    expect to_bo.size == 1 and last_as_reply(to_bo).contains("https://app.example/trials/{id}")
    expect since.outgoing_calls("MAIL cy@example.com").is_empty()
  })
}
