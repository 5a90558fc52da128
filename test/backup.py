#!/usr/bin/env python3
"""Loses the data folder, and gets it back with the very commands that README.md gives."""
import os
import pathlib
import re
import shutil
import subprocess

from live import PLANNER, TOKENS, add_campaign, call, server, watch

README = (pathlib.Path(__file__).resolve().parent.parent / "README.md").read_text()


def follow_readme(heading):
    """Runs the first indented block after the heading, and returns whether that worked."""
    found = re.search(rf"^\*\*{heading}\b.*?\n\n(    .*?)\n\n", README, re.M | re.S)
    assert found, f"README.md doesn't say: {heading}"
    return subprocess.run(["sh", "-e", "-c", found[1]]).returncode == 0


def refuses_to_start():
    ended = subprocess.run([os.environ["PROGRAM"]], env=os.environ | TOKENS, timeout=60,
                           capture_output=True, text=True)
    return ended.returncode != 0 and "DATA_THERE" in ended.stderr


os.environ |= {"DATA": "billing data", "BACKUP": "pacing.tar.gz"}
with server() as process:
    add_campaign("spring", ads=["a"])
    assert all(watch(viewer) for viewer in ["ann", "bo", "cy"])
    process.terminate()
    assert process.wait(60) == 0
assert follow_readme("To back up")

assert "DATA_THERE=1" in README
os.environ["DATA_THERE"] = "1"
shutil.rmtree(os.environ["DATA"])
assert refuses_to_start()
assert not follow_readme("To back up"), "a folder that's gone mustn't replace the last backup"

assert follow_readme("To restore")
assert not follow_readme("To restore"), "a backup mustn't be mixed into other data"
with server():
    assert call(PLANNER, "GET", "/reports/spring")["confirmed"] == 3
    assert watch("dee")
    assert call(PLANNER, "GET", "/reports/spring/delivery")["rows"] == [
        {"ad": "a", "confirmed": 4, "pending": 0}]
