#!/usr/bin/env python3
# Looks at a plan and gives it on the built server, with 2,000 visits, 100 sessions of 10 places and
# 10 ticks a family. It then moves one of those visits, and marks a family as phoned. Each has to
# take five seconds at most.
import collections, datetime, http.client, json, os, random, subprocess, threading, time, uuid
from concurrent.futures import ThreadPoolExecutor

port = int(os.environ["PORT"])
settings = {"ADMIN_EMAIL": "admin@example.com", "ADMIN_PASSWORD": "a-long-password", "DATA": "data"}
headers = {"Content-Type": "application/json"}
connections = threading.local()


def call(export, **arguments):
    if not hasattr(connections, "own"):
        connections.own = http.client.HTTPConnection("127.0.0.1", port, timeout=60)
    sent = {**headers, "Idempotency-Key": str(uuid.uuid4())}
    connections.own.request("POST", f"/_calls/{export}", json.dumps(arguments), sent)
    reply = connections.own.getresponse()
    body = reply.read()
    if cookie := reply.getheader("Set-Cookie"):
        headers["Cookie"] = cookie.split(";")[0]
    return reply.status, json.loads(body or "null")


def send(export, **arguments):
    status, result = call(export, **arguments)
    assert status == 200, (export, status, result)
    return result


def timed(export, **arguments):
    start = time.monotonic()
    result = send(export, **arguments)
    seconds = time.monotonic() - start
    print(f"{export} took {seconds:.2f} s")
    assert seconds <= 5
    return result


def day(from_today):
    return str(datetime.date.today() + datetime.timedelta(from_today))


def sign_in():
    for _ in range(300):
        try:
            return send("account/sign_in", email="admin@example.com", password="a-long-password")
        except ConnectionRefusedError:
            del connections.own
            time.sleep(0.1)
    raise SystemExit("the server didn't start")


# A fifth of the families share a prisoner with the one before.
def add_family(number, sessions):
    prisoner = number - 1 if number % 5 == 4 else number
    details = {"name": f"F{number}", "prisoner": f"P{prisoner}", "prison_number": f"A{prisoner}"}
    family = send("families/add", family={**details, "phone": "", "travel_note": ""})
    for session in random.Random(number).sample(sessions, 10):
        send("ticks/set", session_id=session, family_id=family, is_ticked=True)
    return family


def fill_queue():
    sessions = [
        send("sessions/add", new={"date": day(2 + n // 2), "start": "14:00:00", "room": f"Room {n % 2}", "places": 10, "weeks": 1})[0]
        for n in range(100)
    ]
    with ThreadPoolExecutor(16) as pool:
        families = list(pool.map(lambda number: add_family(number, sessions), range(2000)))

    # Twenty closures, of which the first five are overdue.
    for n in range(20):
        closure = {"original_date": day(n - 40), "deadline": day(3 * n - 14), "reason": "Lockdown"}
        send("visits/record", family_ids=families[n::20], closure=closure)


def check_plan():
    for refused in [-1, 301]:
        assert call("plans/get", extra_wait=refused)[0] in (400, 422)

    plan = timed("plans/get", extra_wait=14)
    places = plan["proposal"]["places"]
    assert len(plan["lines"]) == 2000
    assert list(collections.Counter(place["session_id"] for place in places).values()) == [10] * 100

    timed("plans/give", seen=plan["proposal"])
    booked = {visit["id"]: visit["replacement"]["id"] for visit in send("queue/get")["booked"]}
    assert booked == {place["visit_id"]: place["session_id"] for place in places}


# The plan has filled every session, so each gets one more place, and the family ticks them all.
def check_move():
    visit = send("queue/get")["booked"][0]
    for listing in send("sessions/list"):
        session, was = listing["slot"]["id"], {"room": listing["slot"]["room"], "places": 10}
        send("sessions/update", id=session, change={"was": was, "now": {**was, "places": 11}})
        send("ticks/set", session_id=session, family_id=visit["family_id"], is_ticked=True)

    offers = timed("moves/offers", visit_id=visit["id"])
    assert len(offers) >= 97  # Another household may have both rooms' time.
    chosen = offers[-1]["slot"]["id"]
    timed("moves/move", seen={"visit_id": visit["id"], "steps": 2}, session_id=chosen, reason="Urgent")
    assert send("history/of_visit", id=visit["id"])["visit"]["replacement"]["id"] == chosen


# No family has a relative, so all that were booked are to be phoned.
def check_calls():
    listed = timed("news/to_phone")
    assert len(listed) == 1000
    family = listed[0]["id"]
    timed("news/mark_phoned", family_id=family, news_id=timed("news/latest", family_id=family)["id"])
    assert send("news/to_phone") == listed[1:]


with open("server.log", "w") as log:
    server = subprocess.Popen([os.environ["PROGRAM"]], env={**os.environ, **settings}, stdout=log, stderr=log)
    try:
        sign_in()
        fill_queue()
        check_plan()
        check_move()
        check_calls()
    finally:
        server.terminate()
        server.wait()
