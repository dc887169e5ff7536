#!/usr/bin/env python3
"""Starts the built server with no data, fills it with ten years of daily rounds at ten drains, and
checks its answers against a plain calculation, with and without baselines. The logbooks and the verdicts are the largest that
the page sends."""
import csv
import datetime
import functools
import http.cookiejar
import io
import json
import math
import os
import subprocess
import time
import urllib.request
import uuid

URL = os.environ["URL"]
DRAINS, DAYS, MOST_READINGS, MOST_IN_REVIEW = 10, 3650, 5000, 1000
DAYS_IN_A_LOGBOOK = MOST_READINGS // DRAINS
SLIPS = (500, 2000)  # These days' flows are mistyped and accepted, so some later ones hang on them.
BASELINES = [(400, 600), (2500, None), (3000, 3400)]  # First and last days. The first has a slip in it.
START = datetime.datetime(2010, 1, 1, 8)
client = urllib.request.build_opener(urllib.request.HTTPCookieProcessor(http.cookiejar.CookieJar()))


def call(export, **arguments):
    headers = {"Content-Type": "application/json", "Idempotency-Key": str(uuid.uuid4()), "Origin": URL}
    request = urllib.request.Request(f"{URL}/_calls/{export}", json.dumps(arguments).encode(), headers)
    return json.loads(client.open(request).read() or "null")


def timed(name, work):
    start = time.monotonic()
    result = work()
    print(f"{name}: {time.monotonic() - start:.2f} s")
    return result


# Levels are in centimetres, and flows in hundredths of a litre a minute.
@functools.cache
def level_on(day):
    return 20600 + round(500 * math.sin(day / 58) + 80 * math.sin(day / 9))


def flow_on(day):
    usual = (level_on(day) - 19600) * (95 + day * 7 % 11) // 50
    if day in SLIPS:
        return usual * 10
    return usual * {0: 2, 1: 0}.get(day % 97, 1)


def peers_on(day, baselines):
    first, last = max((it for it in baselines if it[0] <= day), default=(0, None))
    nearby = [it for it in range(first, day) if it % 97 > 1 and abs(level_on(it) - level_on(day)) <= 50]
    own = [it for it in nearby if last is None or it <= last]
    return [flow_on(it) for it in (own if len(own) >= 3 else nearby)]


def standing_on(day, baselines):
    peers = peers_on(day, baselines)
    if len(peers) < 3:
        return "no comparison"
    if flow_on(day) * 100 > max(peers) * 110:
        return "above"
    return "below" if flow_on(day) * 100 < min(peers) * 90 else "within"


def flow_hung_on(day, baselines):
    if standing_on(day, baselines) != "within":
        return None
    peers = sorted(peers_on(day, baselines))
    if flow_on(day) * 100 > peers[-2] * 110:
        return peers[-1] / 100
    return peers[0] / 100 if flow_on(day) * 100 < peers[1] * 90 else None


def row_for(day, drains):
    sheet = {
        "taken_at": f"{(START + datetime.timedelta(days=day)).isoformat()}Z",
        "level": level_on(day) / 100,
        "note": "Copied from a logbook.",
        "entries": [{"drain_id": id, "flow": flow_on(day) / 100, "is_cloudy": False, "note": ""} for id in drains],
    }
    return {"number": day + 2, "sheet": sheet}


def day_of(facts):
    return (datetime.datetime.fromisoformat(facts["taken_at"][:19]) - START).days


def is_normal(facts):
    return day_of(facts) % 97 > 1


# The oldest are accepted first, so a batch leaves each as it will stand in the end.
@functools.cache
def outlook_on(day):
    return {"standing": standing_on(day, []).replace(" ", "_"), "is_hanging": flow_hung_on(day, []) is not None}


def accept(batch, outlook_of):
    told = [{"round_id": it["round_id"], "drain_id": it["drain_id"], **outlook_of(it)} for it in batch]
    call("reviewing/decide", seen=batch, verdict="normal", told=told)


def fill():
    drains = [call("drains/add", details={"name": f"Drain {i}"}) for i in range(DRAINS)]
    for first in range(0, DAYS, DAYS_IN_A_LOGBOOK):
        days = range(first, min(first + DAYS_IN_A_LOGBOOK, DAYS))
        call("logbook/copy_in", rows=[row_for(day, drains) for day in days])
    # Accepting comes second, since it changes how the rest stand.
    while waiting := [reading["facts"] for reading in call("review_queue/get")["readings"]]:
        call("reviewing/decide", seen=[it for it in waiting if not is_normal(it)], verdict="concern")
        accept([it for it in waiting if is_normal(it)], lambda it: outlook_on(day_of(it)))
    return drains


def alarms(baselines):
    return {day for day in range(DAYS) if standing_on(day, baselines) in ("above", "below")}


def date_of(day):
    return None if day is None else (START + datetime.timedelta(days=day)).date().isoformat()


def set_baselines(drains):
    for count, (first, last) in enumerate(BASELINES):
        choice = {"first_day": date_of(first), "last_day": date_of(last), "reason": "Sound"}
        request = {"set": [choice, "UTC"]}
        cleared = len(alarms(BASELINES[:count]) - alarms(BASELINES[: count + 1]))
        asking = lambda: call("baselines/alarms_cleared", drain_id=drains[0], request=request)
        assert timed("alarms cleared", asking) == cleared
        for id in drains:
            call("baselines/change", seen={"drain_id": id, "change_count": count}, request=request, told=cleared)


def check(drains, baselines):
    assert len(timed("round's form", lambda: call("guidance/route"))["stops"]) == DRAINS
    assert len(timed("overview", lambda: call("overview/get"))["cards"]) == DRAINS
    assert timed("rounds", lambda: call("rounds/list", query={}))["total"] == DAYS
    readings = timed("one drain", lambda: call("drain_record/one", id=drains[0]))["readings"]
    assert len(readings) == DAYS
    hung_on = [(it.get("hangs_on") or {}).get("flow") for it in readings]
    assert any(hung_on) and hung_on == [flow_hung_on(day, baselines) for day in range(DAYS)]
    text = timed("download", download)
    rows = list(csv.DictReader(io.StringIO(text)))
    assert len(rows) == DRAINS * DAYS
    for day in [*range(0, DAYS, 97), *range(1, DAYS, 97), *range(2, DAYS, 31)]:
        assert rows[day]["Standing"] == standing_on(day, baselines), (day, rows[day])


# A logbook of one drain has the most rows for its readings, so it's the largest request.
def copy_in_longest_logbook():
    drain = call("drains/add", details={"name": "Well"})
    call("logbook/copy_in", rows=[row_for(day, [drain]) for day in range(MOST_READINGS)])
    assert call("review_queue/count") == MOST_READINGS


# The ten years' logbooks have been reviewed, so only the newest has any rounds that can go.
def take_back_every_logbook(download_before):
    listed = timed("logbooks", lambda: call("logbook/list"))
    assert [it["round_count"] for it in listed] == [MOST_READINGS, 150] + [DAYS_IN_A_LOGBOOK] * 7
    gone = timed("taking back", lambda: [call("logbook/take_back", seen=it) for it in listed])
    assert gone == [MOST_READINGS] + [0] * 8
    assert call("logbook/list") == listed[1:]
    assert download() == download_before


def download():
    return client.open(f"{URL}/readings.csv").read().decode("utf-8-sig")


# A verdict sends back each reading's note and its round's, and JSON spells this character in six bytes.
def accept_longest_notes():
    drain, note = call("drains/add", details={"name": "Adit"}), "\x01" * 500
    for day in range(-MOST_IN_REVIEW, 0):
        sheet = {**row_for(day, [drain])["sheet"], "note": note}
        sheet["entries"][0]["note"] = note
        call("reporting/report", filled=sheet)
    waiting = [reading["facts"] for reading in call("review_queue/get")["readings"]]
    assert len(waiting) == MOST_IN_REVIEW and all(it["note"] == it["round_note"] == note for it in waiting)
    accept(waiting, lambda it: {"standing": "above", "is_hanging": True})  # This allows for any outcome.
    assert call("review_queue/count") == 0


def wait_for_server():
    for _ in range(300):
        try:
            return client.open(f"{URL}/healthz")
        except OSError:
            time.sleep(0.1)
    raise SystemExit("The server didn't start.")


account = {"email": "engineer@example.com", "password": "a-long-password"}
settings = {**os.environ, "ADMIN_EMAIL": account["email"], "ADMIN_PASSWORD": account["password"]}
server = subprocess.Popen([os.environ["PROGRAM"]], env=settings, stderr=subprocess.DEVNULL)
try:
    wait_for_server()
    call("account/sign_in", **account)
    drains = timed("filling", fill)
    check(drains, [])
    set_baselines(drains)
    check(drains, BASELINES)
    timed("longest notes", accept_longest_notes)
    download_before = download()
    timed("longest logbook", copy_in_longest_logbook)
    take_back_every_logbook(download_before)
finally:
    server.terminate()
    server.wait()
