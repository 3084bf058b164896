#!/usr/bin/env python3
"""Takes the largest plan that the editor allows through the built server, from draft to results,
and then through a long line of rounds."""
import http.cookiejar
import json
import os
import subprocess
import sys
import time
import urllib.request
import uuid

URL = os.environ["URL"]
browser = urllib.request.build_opener(
    urllib.request.ProxyHandler({}),
    urllib.request.HTTPCookieProcessor(http.cookiejar.CookieJar()),
)


def call(export, **arguments):
    request = urllib.request.Request(
        f"{URL}/_calls/{export}",
        json.dumps(arguments, ensure_ascii=False).encode(),
        {"Content-Type": "application/json", "Idempotency-Key": str(uuid.uuid4())},
    )
    with browser.open(request, timeout=30) as reply:
        return json.loads(reply.read() or "null")


def largest_plan(usual, changed):
    lines = [{"id": i, "usual": usual, "change_id": i % 6, "changed": changed} for i in range(80)]
    return {
        "title": "🍪" * 100,
        "introduction": "🍪" * 1000,
        "changes": [{"id": i, "name": "🍪" * 59 + str(i), "warning": "🥜" * 140} for i in range(6)],
        "ingredients": lines[:40],
        "steps": lines[40:],
    }


def draft_of(plan):
    trial = call("drafting/start_from_example")
    example = call("drafting/plan_to_edit", id=trial)
    call("drafting/save", id=trial, plan={"was": example, "now": plan})
    return trial


def run_trial():
    # Each of these characters takes four bytes.
    plan = largest_plan("🧈" * 800, "🍪" * 800)
    trial = draft_of(plan)
    assert call("drafting/save", id=trial, plan={"was": plan, "now": plan}) == plan
    call("running/open", id=trial, seen=plan)
    call("running/close", id=trial)
    page = json.dumps(call("trial_page/get", id=trial))
    assert page.count('"untested"') == 6
    next_round = call("drafting/start_next_round", id=trial)
    assert call("drafting/save", id=next_round, plan={"was": plan, "now": plan}) == plan


def run_rounds(count):
    """No change is reworded, so each round's results look back through all the others."""
    plan = largest_plan("🧈" * 800, "🍪" * 800)
    trial = draft_of(plan)
    for _ in range(count - 1):
        call("running/open", id=trial, seen=plan)
        call("running/close", id=trial)
        trial = call("drafting/start_next_round", id=trial)
    assert len(call("drafting/retried_changes", id=trial)) == 6
    call("running/open", id=trial, seen=plan)
    call("running/close", id=trial)
    assert call("trial_page/get", id=trial)["notice"]["round"] == count
    assert call("listings/kitchen")["writing"][0]["round"] == count


def seconds_to_open(plan):
    trial = draft_of(plan)
    times = []
    for _ in range(5):
        start = time.monotonic()
        call("running/open", id=trial, seen=plan)
        times.append(time.monotonic() - start)
        call("running/return_to_draft", id=trial)
    return min(times)


def check_opening_times():
    """Nobody else can save while a trial opens, so no wording should make that slow."""
    plain = seconds_to_open(largest_plan("🧈" * 800, "🍪" * 800))
    fillings = {
        "spaces": "  ",
        "wide spaces": "\u3000\u00a0",
        "invisible characters": "\u200b\u2060",
        "short words": "a ",
        "accents out of order": "\u0301\u0323",
        "characters that expand": "\ufb2c\U0001d160",
    }
    times = {
        kind: seconds_to_open(largest_plan(filling * 399 + "a", filling * 399 + "b"))
        for kind, filling in fillings.items()
    }
    slow = [f"{kind} took {took:.3f} s" for kind, took in times.items() if took > 8 * plain]
    assert not slow, f"{slow}, against {plain:.3f} s"


def wait_for_server():
    for _ in range(300):
        try:
            return browser.open(f"{URL}/healthz", timeout=5).close()
        except OSError:
            time.sleep(0.1)
    sys.exit("The server didn't start.")


settings = {"ADMIN_EMAIL": "ann@example.com", "ADMIN_PASSWORD": "a-long-password"}
with subprocess.Popen([os.environ["PROGRAM"]], env={**os.environ, **settings}) as server:
    try:
        wait_for_server()
        call("account/sign_in", email="ann@example.com", password="a-long-password")
        run_trial()
        check_opening_times()
        run_rounds(90)
    finally:
        server.terminate()
