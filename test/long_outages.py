#!/usr/bin/env python3
# Runs the built program, $PROGRAM, on ten years of missing logs and many outages, and compares its
# remarks with the hours that are left. An argument sets the number of short outages.
import datetime
import hashlib
import itertools
import json
import os
import pathlib
import random
import subprocess
import sys

START = datetime.datetime(2017, 1, 1)
DAYS = 3650

count = int(sys.argv[1]) if len(sys.argv) > 1 else 2000
rng = random.Random(1)
hours = [f"{START + datetime.timedelta(hours=hour):%Y-%m-%dT%H}" for hour in range(DAYS * 24)]

# The only log is host a's of the last hour, so the episode isn't running.
empty = hashlib.sha256(b"").hexdigest()
folder = pathlib.Path("store", "a")
folder.mkdir(parents=True)
(folder / f"{hours[-1]}.{empty}.jsonl").touch()
(folder / "index.json").write_text(json.dumps({"current": {hours[-1]: empty}}))
missing = {"a": set(range(len(hours) - 1)), "b": set(range(len(hours)))}

outages = [("a", 0, 30_000), ("b", 20_000, 50_000)]
for _ in range(count):
    first = rng.randrange(len(hours) - 100)
    outages.append((rng.choice("ab"), first, first + rng.randrange(100)))
rng.shuffle(outages)
for host, first, last in outages:
    missing[host].difference_update(range(first, last + 1))

pathlib.Path("rules.json").write_text(json.dumps({
    "threshold": {"percent": 10}, "robots": [],
    "editions": [{"episode": "tides", "path": "/tides.mp3", "seconds": 600,
                  "audio": [{"start": 0, "end": 10_000}]}],
    "releases": [{"episode": "tides", "show": "Coast", "published": f"{hours[0]}:00:00Z"}],
    "outages": [{"host": host, "from": hours[first], "to": hours[last]}
                for host, first, last in outages],
}))


def remarks(numbers):
    for host in "ab":
        for is_missing, run in itertools.groupby(numbers, lambda hour: hour in missing[host]):
            if is_missing:
                first, *rest = [hours[hour] for hour in run]
                yield f"! host {host}, {' to '.join([first] + rest[-1:])}: no log was listed"


def check(options, expected):
    ran = subprocess.run(
        [os.environ["PROGRAM"], *options, "--store", "store", "--rules", "rules.json",
         "--from", hours[0][:10]], capture_output=True, text=True)
    assert ran.returncode == 1, ran.stderr
    assert [line.strip() for line in ran.stdout.splitlines()] == expected, options


days = []
for midnight in range(0, len(hours), 24):
    left = list(remarks(range(midnight, midnight + 24)))
    days += [f"{hours[midnight][:10]}  0 downloads{'  INCOMPLETE' if left else ''}", *left]
check(["report", "--to", hours[-1][:10]], days)

check(["episodes", "--days", str(DAYS)], [
    "Coast  no complete episode",
    f"tides  {hours[0]}  0 downloads, 0 listeners  INCOMPLETE",
    *remarks(range(len(hours))),
])
