#!/usr/bin/env python3
"""Has one batch expire an impression of each of a thousand of the largest plans.

It takes five minutes. Run it from the project's top, after `stet build`.
"""
import os
import sys
import tempfile
import time

sys.path.insert(0, os.path.abspath("test"))
from live import AD_SERVER, LARGEST_SLOT, PLANNER, add_campaign, call, largest_lists, server

CAMPAIGNS = range(1000)

os.environ.setdefault("PROGRAM", os.path.abspath("tmp/main"))
os.environ.setdefault("PORT", "8089")
with tempfile.TemporaryDirectory() as folder:
    os.chdir(folder)
    deadline = time.monotonic() + 300
    with server():
        for number in CAMPAIGNS:
            seconds = int(deadline - time.monotonic())
            add_campaign(number, **largest_lists(number), confirm_within_seconds=seconds)
            call(AD_SERVER, "POST", "/impressions", {"viewer": "ann"} | LARGEST_SLOT, expect=(201,))
            assert call(PLANNER, "GET", f"/reports/{number}")["pending"] == 1
    time.sleep(deadline + 1 - time.monotonic())
    with server():
        time.sleep(10)
        assert all(call(PLANNER, "GET", f"/reports/{number}")["pending"] == 0 for number in CAMPAIGNS)
