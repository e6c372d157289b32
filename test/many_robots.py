#!/usr/bin/env python3
# Times the built program, $PROGRAM, on a month of logs, with 1,000 robots' names against one. An
# argument sets the number of lines in each log, and 1350 makes 2 million in all.
import hashlib
import json
import os
import pathlib
import random
import resource
import statistics
import subprocess
import sys

HOURS = [f"2026-12-{day:02}T{hour:02}" for day in range(1, 32) for hour in range(24)]

lines_per_log = int(sys.argv[1]) if len(sys.argv) > 1 else 200
rng = random.Random(1)


def word():
    return "".join(rng.choices("abcdefghijklmnopqrstuvwxyz", k=rng.randint(7, 12))).title()


agents = [
    f"Mozilla/5.0 (Linux; Android {rng.randint(9, 16)}; {word()}) AppleWebKit/537.36 {word()}/{number}"
    for number in range(5000)
]

for host in "ab":
    folder = pathlib.Path("store", host)
    folder.mkdir(parents=True)
    current = {}
    for hour in HOURS:
        body = "".join(json.dumps({
            "time": f"{hour}:30:00Z", "listener": f"{listener:032x}", "agent": rng.choice(agents),
            "method": "GET", "path": "/tides.mp3", "status": 200, "bytes": 1000,
        }) + "\n" for listener in range(lines_per_log)).encode()
        current[hour] = hashlib.sha256(body).hexdigest()
        (folder / f"{hour}.{current[hour]}.jsonl").write_bytes(body)
    (folder / "index.json").write_text(json.dumps({"current": current}))

# No name matches an agent, so every listener counts on every day.
expected_rows = {
    "report": [f"{hour[:10]},tides,{lines_per_log},complete" for hour in HOURS[::24]],
    "episodes": [f"Coast,tides,{HOURS[0]},{30 * lines_per_log},{lines_per_log},complete"],
}


def processor_seconds(command, robots):
    pathlib.Path("rules.json").write_text(json.dumps({
        "threshold": {"percent": 10}, "robots": robots,
        "editions": [{"episode": "tides", "path": "/tides.mp3", "seconds": 600,
                      "audio": [{"start": 0, "end": 10_000}]}],
        "releases": [{"episode": "tides", "show": "Coast", "published": f"{HOURS[0]}:00:00Z"}],
    }))
    before = resource.getrusage(resource.RUSAGE_CHILDREN)
    output = subprocess.check_output(
        [os.environ["PROGRAM"], command, "--store", "store", "--rules", "rules.json",
         "--from", "2026-12-01", "--to", "2026-12-31", "--csv"], text=True)
    after = resource.getrusage(resource.RUSAGE_CHILDREN)
    assert output.splitlines()[1:] == expected_rows[command], output
    return after.ru_utime + after.ru_stime - before.ru_utime - before.ru_stime


def check(kind, robots):
    for command in expected_rows:
        # The two take turns, so that a busy machine slows both alike.
        ratio = statistics.median(
            processor_seconds(command, robots) / processor_seconds(command, robots[:1])
            for _ in range(5))
        print(f"with 1,000 {kind} names, {command} takes {ratio:.2f} times as long as with one")
        assert ratio <= 2


check("numbered", [f"Crawler{number}/" for number in range(1000)])
check("unrelated", [word() for _ in range(1000)])

# Each of these is part of an agent, but for one character, so no quick look can rule it out.
near_misses = []
for agent in agents[:1000]:
    start = rng.randrange(len(agent) - 30)
    name = list(agent[start:start + 30])
    name[rng.choice([0, 15, 29])] = rng.choice("!#$%&*+=?@")
    near_misses.append("".join(name))
check("nearly matching", near_misses)
