#!/usr/bin/env python3
"""Runs the built server at a large campus's size, with the largest inputs that it allows."""
import hashlib
import http.client
import json
import os
import subprocess
import time
from concurrent.futures import ThreadPoolExecutor
from datetime import datetime, timedelta, timezone

ADMIN = "a-long-token-for-this-test"
MACHINES = 1000
ROOMS = ["lab"] + [f"{i:060}" for i in range(1, MACHINES)]  # Their names fill a request's body.
MEBIBYTE = bytes(range(256)) * 4096
DAYS = ["monday", "tuesday", "wednesday", "thursday", "friday", "saturday", "sunday"]


def start():
    env = dict(os.environ, ADMIN_TOKENS=f"registrar:{ADMIN}")
    with open("server.log", "ab") as log:
        server = subprocess.Popen([env["PROGRAM"]], env=env, stdout=subprocess.PIPE, stderr=log)
    assert server.stdout.readline(), "the server didn't start"
    return server


def send(token, method, path, body=None, headers={}):
    connection = http.client.HTTPConnection("127.0.0.1", int(os.environ["PORT"]), timeout=120)
    connection.request(method, path, body, {"authorization": f"Bearer {token}", **headers})
    reply = connection.getresponse()
    assert reply.status < 300, (method, path, reply.status, reply.read())
    return reply


def call(token, method, path, body=None):
    text = None if body is None else json.dumps(body)
    reply = send(token, method, path, text, {"content-type": "application/json"}).read()
    return json.loads(reply) if reply else None


def for_each(what, work, items):
    began = time.monotonic()
    with ThreadPoolExecutor(16) as pool:
        results = list(pool.map(work, items))
    print(f"{what}: {len(results)} in {time.monotonic() - began:.1f} s")
    return results


def enroll(name, speed, room="lab"):
    hardware = {"speed_percent": speed, "link_bytes_per_second": 10_000_000}
    machine = {"name": name, "room": room, "hardware": hardware}
    return call(ADMIN, "POST", "/machines", machine)["token"]


def fill_campus():
    # The most classes that a room can have. None is within a day of now, whatever the date.
    day = time.gmtime(time.time() + 3 * 3600).tm_wday
    clock = lambda minutes: f"{minutes // 60:02}:{minutes % 60:02}"
    classes = [
        {"day": DAYS[(day + 3) % 7], "starts": clock(i * 7), "ends": clock(i * 7 + 5)}
        for i in range(200)
    ]
    for_each("rooms set", lambda room: call(ADMIN, "PUT", f"/rooms/{room}", {"classes": classes}), ROOMS)

    hana = call(ADMIN, "POST", "/researchers", {"name": "hana"})["token"]
    job = {"title": "t" * 200, "command": "c" * 4000, "units": 1_000_000}
    job.update(seconds_per_unit=60, checkpoint_bytes=1 << 30)
    for_each("jobs submitted", lambda _: call(hana, "POST", "/jobs", job), range(MACHINES))
    pcs = for_each("machines enrolled", lambda i: enroll(f"pc{i}", 100, ROOMS[i]), range(MACHINES))
    plans = for_each("jobs claimed", lambda pc: call(pc, "POST", "/check-in", {})["plan"], pcs)
    assert len({plan["job"] for plan in plans}) == MACHINES, "each machine has a job of its own"

    # The machine that has the oldest job comes first.
    claims = sorted((plan["job"], pc) for plan, pc in zip(plans, pcs))
    return hana, [pc for _, pc in claims], claims[0][0]


# The slowest check-in is one that weighs a move for every job, and makes none.
def weigh_every_job(pcs):
    for_each("students arrived", lambda pc: call(pc, "POST", "/check-in", {"in_use": True}), pcs)
    slow = enroll("slow", 50)
    plans = for_each("all moves weighed", lambda _: call(slow, "POST", "/check-in", {}), range(100))
    assert all(reply["plan"]["action"] == "idle" for reply in plans)


# The most entries that there can be, each for 1,000 rooms, spread over the next two years.
def fill_calendar():
    now = datetime.now(timezone(timedelta(hours=3)))
    date = lambda hours: (now + timedelta(hours=hours)).strftime("%Y-%m-%dT%H:%M")

    def put(i):
        entry = {"kind": ["holiday", "class", "power_cut"][i % 3], "rooms": ROOMS}
        entry.update(starts=date(48 + 87 * i), ends=date(78 + 87 * i))
        call(ADMIN, "PUT", f"/calendar/entry{i}", entry)

    for_each("entries put", put, range(200))
    assert len(call(ADMIN, "GET", "/calendar")["entries"]) == 200


def weigh_with_calendar():
    slow, times = enroll("slower", 50), []
    for _ in range(5):
        began = time.monotonic()
        assert call(slow, "POST", "/check-in", {})["plan"]["action"] == "idle"
        times.append(time.monotonic() - began)
    print(f"all moves weighed with a full calendar: {min(times):.2f} to {max(times):.2f} s each")
    assert min(times) < 1


def upload_largest(pc, job):
    chunks = (MEBIBYTE for _ in range(1024))
    path = f"/jobs/{job}/runs/1/checkpoint?units=500000"
    return json.load(send(pc, "PUT", path, chunks, {"content-length": str(1 << 30)}))["sha256"]


def give_up(pc, job, run):
    call(pc, "POST", f"/jobs/{job}/runs/{run}/give-up", {"reason": "r" * 1000})


# Every machine gives its job up, and then has to pass over the whole queue.
def give_up_and_retry(hana, pcs, job):
    ask = lambda pc: call(pc, "POST", "/check-in", {})["plan"]
    for_each("jobs given up", lambda pc: give_up(pc, ask(pc)["job"], 1), pcs)
    assert all(plan["action"] == "idle" for plan in for_each("queues passed over", ask, pcs))

    for run in [2, 3]:
        pc = enroll(f"broken{run}", 100)
        assert ask(pc)["job"] == job
        give_up(pc, job, run)
    assert call(hana, "POST", f"/jobs/{job}/retry")["status"] == "queued"
    plan = ask(pcs[0])
    assert (plan["job"], plan["run"], plan["resume_from"]) == (job, 4, 500_000)


def set_limit(name, most):
    return call(ADMIN, "PUT", f"/researchers/{name}/limit", {"max_machines": most})


# Ten researchers each have a full queue and a limit of 20, and every machine asks for a job.
def share_campus(pcs):
    job = {"title": "t" * 200, "command": "c" * 4000, "units": 600}
    job.update(seconds_per_unit=60, checkpoint_bytes=1000)
    names = [f"researcher{i}" for i in range(10)]
    for name in names:
        token = call(ADMIN, "POST", "/researchers", {"name": name})["token"]
        set_limit(name, 20)
        for_each("jobs submitted", lambda _: call(token, "POST", "/jobs", job), range(1000))

    ask = lambda pc: call(pc, "POST", "/check-in", {})["plan"]["action"]
    actions = for_each("limits used up", ask, pcs)
    assert actions.count("run") == 200
    assert all(call(ADMIN, "GET", f"/researchers/{name}/limit")["machines"] == 20 for name in names)
    listed = call(token, "GET", "/jobs?limit=200")["jobs"]
    assert [job.get("problem") for job in listed] == [None] * 20 + ["at_limit"] * 180

    idle = [pc for pc, action in zip(pcs, actions) if action == "idle"]
    began = time.monotonic()
    assert set(for_each("limited queues passed over", ask, idle)) == {"idle"}
    assert time.monotonic() - began < 60, "every machine can check in each minute"


server = start()
try:
    hana, pcs, job = fill_campus()
    assert set_limit("hana", 1000)["machines"] == MACHINES
    weigh_every_job(pcs)
    fill_calendar()
    weigh_with_calendar()
    uploaded_hash = upload_largest(pcs[0], job)

    server.kill()
    server.wait()
    server = start()
    assert call(hana, "GET", f"/jobs/{job}")["uploaded_units"] == 500_000
    pages = for_each("pages listed", lambda _: call(hana, "GET", "/jobs?limit=200"), range(100))
    assert all(len(page["jobs"]) == 200 for page in pages)
    assert len(call(ADMIN, "GET", "/machines?limit=200")["machines"]) == 200
    assert len(call(ADMIN, "GET", "/calendar")["entries"]) == 200

    give_up_and_retry(hana, pcs, job)
    for_each("entries deleted", lambda i: call(ADMIN, "DELETE", f"/calendar/entry{i}"), range(200))

    download, digest, size = send(hana, "GET", f"/jobs/{job}/checkpoint"), hashlib.sha256(), 0
    while chunk := download.read(1 << 20):
        digest.update(chunk)
        size += len(chunk)
    assert (size, digest.hexdigest()) == (1 << 30, uploaded_hash)

    call(ADMIN, "DELETE", "/researchers/hana")
    share_campus(pcs)
    server.terminate()
    assert server.wait(30) == 0
finally:
    server.kill()
