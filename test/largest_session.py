#!/usr/bin/env python3
"""Runs the largest session that's allowed through the built server, across a restart."""
import contextlib, datetime, http.cookiejar, json, os, subprocess, time, urllib.request, uuid

URL = os.environ["URL"].rstrip("/")
ADMIN = {"ADMIN_EMAIL": "admin@example.com", "ADMIN_PASSWORD": uuid.uuid4().hex}
browser = urllib.request.build_opener(
    urllib.request.ProxyHandler({}), urllib.request.HTTPCookieProcessor(http.cookiejar.CookieJar())
)


def call(path, key=None, **arguments):
    headers = {"content-type": "application/json", "idempotency-key": key or str(uuid.uuid4()), "origin": URL}
    request = urllib.request.Request(f"{URL}/_calls/{path}", json.dumps(arguments).encode(), headers)
    try:
        return json.loads(browser.open(request, timeout=30).read() or "null")
    except urllib.error.HTTPError as refusal:
        raise SystemExit(f"{path} was refused: {refusal.code} {refusal.read().decode()}")


def wait_until_healthy():
    for _ in range(300):
        with contextlib.suppress(OSError):
            return browser.open(f"{URL}/healthz", timeout=5)
        time.sleep(0.1)
    raise SystemExit("The server didn't start.")


@contextlib.contextmanager
def running_server():
    server = subprocess.Popen([os.environ["PROGRAM"]], env=os.environ | ADMIN)
    try:
        wait_until_healthy()
        call("account/sign_in", email=ADMIN["ADMIN_EMAIL"], password=ADMIN["ADMIN_PASSWORD"])
        yield
    finally:
        server.terminate()
        server.wait()


with running_server():
    details = {"title": "Everyone", "date": str(datetime.date.today()), "starts_at": "10:00"}
    session = call("sittings/book", details=details)
    ids = [call("relatives/add", id=session, profile={"name": f"Cousin {n}"}) for n in range(150)]

    # Each group leaves out a different pair. Groups that are nearly alike are the slowest to compare.
    for n in range(200):
        left_out = {ids[-1 - n % 20], ids[-21 - n // 20]}
        people = [it for it in ids if it not in left_out]
        call("requests/add", id=session, wish={"title": f"Group {n}", "people": people})
    started = time.monotonic()
    for relative in ids:
        call("studio/set_here", id=session, relative_id=relative, is_here=True)
    print(f"A tick took {(time.monotonic() - started) / len(ids):.3f} s on average.")
    call("studio/mark_taken", id=session, seen=call("board/get", id=session)["shots"][0])

with running_server():
    started = time.monotonic()
    board = call("board/get", id=session)
    print(f"The board took {time.monotonic() - started:.2f} s.")
    changeover = board["up_next"]["step"]["changeover"]
    assert len(board["steps"]) == 199
    assert (changeover["step_in"], changeover["step_out"]) == ([ids[-1]], [ids[-2]])

    # Everyone but one is left out in turn, so the 199 shots that are left come to one.
    started = time.monotonic()
    for relative in ids[1:]:
        call("studio/leave_out", id=session, seen=call("studio/forecast_without", id=session, relative_id=relative))
    print(f"Leaving someone out took {(time.monotonic() - started) / len(ids[1:]):.2f} s on average.")
    board = call("board/get", id=session)
    assert [step["people"] for step in board["steps"]] == [ids[:1]]
    call("studio/mark_taken", id=session, seen=board["shots"][1])

with running_server():
    for relative in ids[1:]:
        call("studio/count_in", id=session, relative_id=relative)
    shot = call("board/get", id=session)["shots"][1]
    assert [len(request["without"]) for request in shot["requests"]] == [147] * 199
    call("studio/put_back", id=session, people=shot["people"], **{"from": shot["progress"]})
    assert [len(step["people"]) for step in call("board/get", id=session)["steps"]] == [148] * 199

    # Those 199 retakes keep their picture when someone who isn't in it is taken off one, or off the list.
    retake = call("board/get", id=session)["shots"][1]
    was = {"title": retake["requests"][0]["title"], "people": retake["people"]}
    change = {"was": was, "now": was | {"people": ids[:1]}}
    call("requests/update", id=session, request_id=retake["requests"][0]["id"], change=change)
    latecomer = dict(call("board/get", id=session)["people"])[ids[-1]]
    started = time.monotonic()
    call("relatives/remove", id=session, seen=latecomer)
    print(f"Removing someone from 200 requests took {time.monotonic() - started:.2f} s.")
    for shot in call("board/get", id=session)["shots"][1:]:
        call("studio/skip", id=session, seen=shot)
    assert [len(it["requests"]) for it in call("board/get", id=session)["shots"] if it["people"] == ids[:1]] == [199]

    # The last of a household of 150 joins 200 requests, whose titles are as long as they can be.
    session = call("sittings/book", details=details)
    household = "𐐀" * 40
    ids = [call("relatives/add", id=session, profile={"name": f"Cousin {n}", "household": household}) for n in range(149)]
    titles = [f"{n:03}" + "📷" * 77 for n in range(200)]
    for title in titles:
        call("requests/add", id=session, wish={"title": title, "people": ids})
    key = str(uuid.uuid4())
    late = {"id": session, "profile": {"name": "Kai", "household": household.lower()}}
    started = time.monotonic()
    assert call("relatives/add_with_household", key, **late) == titles
    print(f"Adding someone to 200 requests took {time.monotonic() - started:.2f} s.")

with running_server():
    # A page whose reply was lost tries again, and is told the same.
    assert call("relatives/add_with_household", key, **late) == titles
    assert [len(shot["people"]) for shot in call("board/get", id=session)["shots"]] == [150]
