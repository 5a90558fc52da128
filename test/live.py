#!/usr/bin/env python3
"""Runs the built server: racing ad servers, a kill, and the largest plans and groups."""
import collections
import concurrent.futures
import contextlib
import datetime
import http.client
import json
import os
import subprocess
import time

PLANNER = "planner-token-for-the-script"
AD_SERVER = "ad-server-token-for-the-script"
TOKENS = {"PLANNER_TOKENS": f"pat:{PLANNER}", "AD_SERVER_TOKENS": f"edge:{AD_SERVER}"}

PLACEMENTS = [f"{n:064}" for n in range(100)]
FORMATS = PLACEMENTS[:10]
LARGEST_SLOT = {"placement": PLACEMENTS[-1], "formats": FORMATS}


def call(token, method, path, body=None, expect=(200,)):
    with contextlib.closing(http.client.HTTPConnection("127.0.0.1", os.environ["PORT"], 60)) as link:
        headers = {"authorization": f"Bearer {token}", "content-type": "application/json"}
        link.request(method, path, None if body is None else json.dumps(body), headers)
        reply = link.getresponse()
        text = reply.read()
    assert reply.status in expect, (method, path, reply.status, text)
    return json.loads(text) if text else None


@contextlib.contextmanager
def server():
    """Starts the server, and kills it afterward with no chance to save anything."""
    with open("server.log", "a") as log:
        process = subprocess.Popen([os.environ["PROGRAM"]], env=os.environ | TOKENS, stderr=log)
    try:
        deadline = time.monotonic() + 60
        while True:
            try:
                call(PLANNER, "GET", "/reports")
                break
            except ConnectionError:
                assert process.poll() is None and time.monotonic() < deadline, "it didn't start"
                time.sleep(0.05)
        yield process
    finally:
        process.kill()
        process.wait()


@contextlib.contextmanager
def timed(what):
    began = time.monotonic()
    yield
    print(f"{what}: {time.monotonic() - began:.3f} s")


def in_days(days):
    return (datetime.datetime.now(datetime.timezone.utc) + datetime.timedelta(days)).isoformat()


def add_campaign(name, **changes):
    plan = {"total": 10**12, "starts": in_days(-999), "ends": in_days(1), "hourly_ceiling": 10**12,
            "viewer_limits": [], "order": "rotation"}
    call(PLANNER, "PUT", f"/campaigns/{name}", plan | changes, expect=(201,))


def watch(viewer, **slot):
    served = call(AD_SERVER, "POST", "/impressions", {"viewer": viewer} | slot, expect=(201, 204))
    if served:
        call(AD_SERVER, "PUT", f"/impressions/{served['id']}/outcome", {"appeared": True})
    return served


def race_for_a_story():
    add_campaign("saga", total=250, order="story", ads=["one", "two", "three"])
    chapters = collections.defaultdict(list)
    viewers = [f"viewer-{n // 4}" for n in range(400)]
    with concurrent.futures.ThreadPoolExecutor(16) as pool:
        for _ in range(3):
            for viewer, served in zip(viewers, pool.map(watch, viewers)):
                if served:
                    chapters[viewer].append(served["chapter"])
    assert sum(map(len, chapters.values())) == 250
    assert all(sorted(seen) == [1, 2, 3][:len(seen)] for seen in chapters.values())


def largest_lists(number):
    ads = [f"{number * 100 + n:064}" for n in range(100)]
    return {"ads": ads, "formats": {ad: FORMATS for ad in ads},
            "placements": [{"name": name, "at_most": 10**12} for name in PLACEMENTS]}


def use_the_largest_inputs(slot, campaigns=200):
    """Each campaign has 100 ads in a group of its own, which one impression fills."""
    limits = [{"impressions": 1000, "per_seconds": 315_360_000 - n} for n in range(5)]
    viewer = "v" * 256
    with timed(f"planning {campaigns} campaigns and groups"):
        for number in range(campaigns):
            name = f"{number:064}"
            lists = largest_lists(number)
            ads = lists["ads"]
            add_campaign(name, **(lists if slot else {"ads": ads}), viewer_limits=limits,
                         pattern=[10**9] * 168, order=["rotation", "story"][number % 2])
            group = {"ads": ads, "viewer_limits": limits[1:] + [limits[0] | {"impressions": 1}]}
            call(PLANNER, "PUT", f"/groups/{name}", group, expect=(201,))
    with timed("showing one viewer each of them"):
        assert len({watch(viewer, **slot)["campaign"] for _ in range(campaigns)}) == campaigns
    with timed("one request that they all turn away"):
        assert watch(viewer, **slot) is None
    with timed("the largest page of reports"):
        assert len(call(PLANNER, "GET", "/reports?limit=200")["reports"]) == 200


def fill_the_groups():
    """Each of a rotation's 100 ads is in the most groups that it can be, and they're the largest."""
    ads = largest_lists(0)["ads"]
    add_campaign("grouped", ads=ads)
    limits = [{"impressions": 1000, "per_seconds": 315_360_000 - n} for n in range(5)]
    for number in range(101):
        call(PLANNER, "PUT", f"/groups/{number:064}", {"ads": ads, "viewer_limits": limits},
             expect=(201 if number < 100 else 409,))
    with timed("ten new viewers, with 100 groups to check"):
        assert [watch(f"viewer-{n}")["ad"] for n in range(10)] == ads[:10]


def page_through_delivery():
    add_campaign("everywhere", ads=["jingle"], formats={"jingle": FORMATS})
    placements = [f"x{n:063}" for n in range(201)]
    for placement in reversed(placements):
        watch("ann", placement=placement, formats=FORMATS)
    with timed("the largest page of delivery rows"):
        first = call(PLANNER, "GET", "/reports/everywhere/delivery?limit=200")
    rest = call(PLANNER, "GET", f"/reports/everywhere/delivery?from={first['next']}")
    assert [row["placement"] for row in first["rows"] + rest["rows"]] == placements


def serve_and_let_expire(viewers):
    served = [call(AD_SERVER, "POST", "/impressions", {"viewer": viewer} | LARGEST_SLOT, expect=(201,))
              for viewer in viewers]
    deadline = time.monotonic() + 60
    while call(PLANNER, "GET", "/reports/backlog")["pending"]:
        assert time.monotonic() < deadline, "they didn't expire"
        time.sleep(0.1)
    return served


def confirm_a_backlog():
    """The largest plan's total is served twice over, and each ad is confirmed late, twice."""
    add_campaign("backlog", **largest_lists(0), total=100, order="looping_story",
                 confirm_within_seconds=1, late_confirm_seconds=315_360_000)
    viewers = [f"{n:0256}" for n in range(100)]
    served = serve_and_let_expire(viewers) + serve_and_let_expire(viewers)

    def confirm(impression):
        path = f"/impressions/{impression['id']}/outcome"
        return call(AD_SERVER, "PUT", path, {"appeared": True}, expect=(200, 409))

    with timed("400 late confirmations"), concurrent.futures.ThreadPoolExecutor(16) as pool:
        replies = list(pool.map(confirm, [it for it in served for _ in range(2)]))
    answers = collections.Counter(reply.get("error") or reply["status"] for reply in replies)
    assert answers == {"confirmed": 200, "expired": 200}, answers
    [row] = call(PLANNER, "GET", "/reports/backlog/delivery")["rows"]
    assert (row["confirmed"], row["pending"]) == (100, 0), row


if __name__ == "__main__":
    with server():
        race_for_a_story()
    with server():
        report = call(PLANNER, "GET", "/reports/saga")
        assert (report["stage"], report["confirmed"], report["pending"]) == ("finished", 250, 0), report
        use_the_largest_inputs({})
    os.environ["DATA"] = "data-with-slots"
    with server():
        use_the_largest_inputs(LARGEST_SLOT)
    os.environ["DATA"] = "data-with-groups"
    with server():
        fill_the_groups()
    os.environ["DATA"] = "data-to-bill"
    with server():
        page_through_delivery()
    os.environ["DATA"] = "data-with-a-backlog"
    with server():
        confirm_a_backlog()
