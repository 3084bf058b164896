#!/usr/bin/env python3
"""Takes the largest plan that the editor allows through the built server, from draft to results,
then through a long line of rounds, and then through inviting many cooks back."""
import email.policy
import http.cookiejar
import json
import os
import queue
import socketserver
import subprocess
import sys
import threading
import time
import urllib.request
import uuid

URL = os.environ["URL"]


def new_browser():
    return urllib.request.build_opener(
        urllib.request.ProxyHandler({}),
        urllib.request.HTTPCookieProcessor(http.cookiejar.CookieJar()),
    )


browser = new_browser()
mailbox = queue.Queue()


class Relay(socketserver.StreamRequestHandler):
    """Accepts any mail, and puts it in the mailbox."""

    def handle(self):
        self.wfile.write(b"220 ready\r\n")
        for command in self.rfile:
            if command == b"DATA\r\n":
                self.wfile.write(b"354 go on\r\n")
                text = b"".join(iter(self.rfile.readline, b".\r\n"))
                mailbox.put(email.message_from_bytes(text, policy=email.policy.default))
            self.wfile.write(b"221 bye\r\n" if command == b"QUIT\r\n" else b"250 ok\r\n")


def call(export, by=browser, **arguments):
    request = urllib.request.Request(
        f"{URL}/_calls/{export}",
        json.dumps(arguments, ensure_ascii=False).encode(),
        {"Content-Type": "application/json", "Idempotency-Key": str(uuid.uuid4())},
    )
    with by.open(request, timeout=30) as reply:
        return json.loads(reply.read() or "null")


def largest_plan(usual, changed):
    lines = [{"id": i, "usual": usual, "change_id": i % 6, "changed": changed} for i in range(80)]
    return {
        "title": "🍪" * 100,
        "introduction": "🍪" * 1000,
        "changes": [{"id": i, "name": "🍪" * 59 + str(i), "warning": "🥜" * 140} for i in range(6)],
        "ingredients": lines[:40],
        "steps": lines[40:],
    }


def draft_of(plan, by=browser):
    trial = call("drafting/start_from_example", by=by)
    example = call("drafting/plan_to_edit", by=by, id=trial)
    call("drafting/save", by=by, id=trial, plan={"was": example, "now": plan})
    return trial


def run_trial():
    # Each of these characters takes four bytes.
    plan = largest_plan("🧈" * 800, "🍪" * 800)
    trial = draft_of(plan)
    assert call("drafting/save", id=trial, plan={"was": plan, "now": plan}) == plan
    call("running/open", id=trial, seen=plan)
    call("running/close", id=trial)
    page = json.dumps(call("trial_page/get", id=trial))
    assert page.count('"untested"') == 6
    next_round = call("drafting/start_next_round", id=trial)
    assert call("drafting/save", id=next_round, plan={"was": plan, "now": plan}) == plan


def run_rounds(count):
    """No change is reworded, so each round's results look back through all the others."""
    plan = largest_plan("🧈" * 800, "🍪" * 800)
    trial = draft_of(plan)
    for _ in range(count - 1):
        call("running/open", id=trial, seen=plan)
        call("running/close", id=trial)
        trial = call("drafting/start_next_round", id=trial)
    assert len(call("drafting/retried_changes", id=trial)) == 6
    call("running/open", id=trial, seen=plan)
    call("running/close", id=trial)
    assert call("trial_page/get", id=trial)["notice"]["round"] == count
    assert call("listings/kitchen")["writing"][0]["round"] == count


def join(number):
    cook = new_browser()
    details = {"name": "🍳" * 100, "email": f"cook{number}@example.com", "password": "a-long-password"}
    call("account/join", by=cook, **details)
    code = mailbox.get(timeout=30).get_content().split()[0]
    call("account/join", by=cook, code=code, **details)
    return cook


def run_invitations(count):
    """The last of the cooks is back before she asks, and so isn't mailed."""
    writer, *cooks = [join(number) for number in range(count + 1)]
    plan = largest_plan("🧈" * 800, "🍪" * 800)
    offer = {"seen": plan["changes"], "ruled_out": []}
    first = draft_of(plan, by=writer)
    call("running/open", by=writer, id=first, seen=plan)
    for cook in cooks:
        call("volunteering/volunteer", by=cook, id=first, **offer)
    call("running/close", by=writer, id=first)
    assert {mailbox.get(timeout=30)["subject"] for _ in cooks} == {"The results are in"}

    second = call("drafting/start_next_round", by=writer, id=first)
    call("running/open", by=writer, id=second, seen=plan)
    call("volunteering/volunteer", by=cooks[-1], id=second, **offer)
    call("inviting/invite_back", by=writer, id=second)
    mails = [mailbox.get(timeout=30) for _ in cooks[:-1]]
    assert {mail["to"] for mail in mails} == {f"cook{n}@example.com" for n in range(1, count)}
    assert all(f"Round 2 of “{plan['title']}”" in mail.get_content() for mail in mails)
    _, progress = call("trial_page/get", by=writer, id=second)["content"]["running"]
    assert progress["invitations"] == {"sent": ["🍳" * 100] * (count - 1)}


def seconds_to_open(plan):
    trial = draft_of(plan)
    times = []
    for _ in range(5):
        start = time.monotonic()
        call("running/open", id=trial, seen=plan)
        times.append(time.monotonic() - start)
        call("running/return_to_draft", id=trial)
    return min(times)


def check_opening_times():
    """Nobody else can save while a trial opens, so no wording should make that slow."""
    plain = seconds_to_open(largest_plan("🧈" * 800, "🍪" * 800))
    fillings = {
        "spaces": "  ",
        "wide spaces": "\u3000\u00a0",
        "invisible characters": "\u200b\u2060",
        "short words": "a ",
        "accents out of order": "\u0301\u0323",
        "characters that expand": "\ufb2c\U0001d160",
    }
    times = {
        kind: seconds_to_open(largest_plan(filling * 399 + "a", filling * 399 + "b"))
        for kind, filling in fillings.items()
    }
    slow = [f"{kind} took {took:.3f} s" for kind, took in times.items() if took > 8 * plain]
    assert not slow, f"{slow}, against {plain:.3f} s"


def wait_for_server():
    for _ in range(300):
        try:
            return browser.open(f"{URL}/healthz", timeout=5).close()
        except OSError:
            time.sleep(0.1)
    sys.exit("The server didn't start.")


relay = socketserver.ThreadingTCPServer(("127.0.0.1", 0), Relay)
relay.daemon_threads = True
threading.Thread(target=relay.serve_forever, daemon=True).start()
settings = {
    "ADMIN_EMAIL": "ann@example.com",
    "ADMIN_PASSWORD": "a-long-password",
    "SMTP": f"127.0.0.1:{relay.server_address[1]}",
    "MAIL_FROM": "app@example.com",
    "SITE_URL": URL,
}
with subprocess.Popen([os.environ["PROGRAM"]], env={**os.environ, **settings}) as server:
    try:
        wait_for_server()
        call("account/sign_in", email="ann@example.com", password="a-long-password")
        run_trial()
        check_opening_times()
        run_rounds(90)
        run_invitations(50)
    finally:
        server.terminate()
