#!/usr/bin/env python3
"""Runs the example in README.md as it's written, and checks the replies that it shows."""
import os
import pathlib
import re
import shutil
import subprocess
import sys

README = (pathlib.Path(__file__).resolve().parent.parent / "README.md").read_text()
EXAMPLE = re.search(r"^## Try it$(.*?)^## ", README, re.M | re.S)[1]


def blocks(language):
    return "".join(re.findall(rf"^```{language}\n(.*?)^```$", EXAMPLE, re.M | re.S))


def without_ids_or_times(replies):
    replies = re.sub(r'"id":"\w+"', '"id":ID', replies)
    return re.sub(r'"(confirm_by|last_at)":"[^"]+"', r'"\1":TIME', replies)


if not (shutil.which("curl") and shutil.which("openssl")):
    pathlib.Path(os.environ["SKIP_FILE"]).write_text("The example needs curl and openssl.")
    sys.exit()

# The program has already been built, so `stet build` only has to put it in its place.
PRELUDE = """
stet() { mkdir tmp && ln -s "$PROGRAM" tmp/main; }
trap 'kill $!; wait' EXIT
"""

ran = subprocess.run(["sh", "-e", "-c", PRELUDE + blocks("sh")], stdout=subprocess.PIPE, text=True,
                     check=True)
shown = without_ids_or_times(blocks("text")).splitlines()
printed = without_ids_or_times(ran.stdout).splitlines()
assert shown and len(printed) == len(shown), ran.stdout
for expected, reply in zip(shown, printed):
    assert re.fullmatch(re.escape(expected).replace("…", ".*"), reply), (expected, reply)
