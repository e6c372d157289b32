#!/usr/bin/env python3
# Runs the built program, $PROGRAM, on hundreds of episodes whose figures are known from how they're
# made, and times it against a report. An argument sets the number of listeners of each episode.
import collections
import datetime
import hashlib
import json
import os
import pathlib
import random
import resource
import statistics
import subprocess
import sys

START = datetime.datetime(2026, 11, 2)  # a Monday
RELEASE_DAYS = 14
PERIOD = 30 * 24
HOURS = RELEASE_DAYS * 24 + PERIOD

listeners = int(sys.argv[1]) if len(sys.argv) > 1 else 300
rng = random.Random(1)
released = {f"episode-{number:03}": rng.randrange(RELEASE_DAYS * 24) for number in range(500)}
hours = [f"{START + datetime.timedelta(hours=hour):%Y-%m-%dT%H}" for hour in range(HOURS)]

# Each listener gets half of what's needed from each host, in one hour.
requests = collections.defaultdict(list)
expected = collections.Counter()
for episode, release in released.items():
    for listener in rng.sample(range(listeners * 20), listeners):
        hour = rng.randrange(HOURS)
        requests[hour].append((episode, listener))
        expected[episode] += release <= hour < release + PERIOD

for host, offset in ("a", 0), ("b", 500):
    folder = pathlib.Path("store", host)
    folder.mkdir(parents=True)
    current = {}
    for number, hour in enumerate(hours):
        body = "".join(json.dumps({
            "time": f"{hour}:30:00Z", "listener": f"{listener:032x}", "agent": "Player/1.0",
            "method": "GET", "path": f"/{episode}.mp3", "status": 206, "offset": offset, "bytes": 500,
        }) + "\n" for episode, listener in requests[number]).encode()
        current[hour] = hashlib.sha256(body).hexdigest()
        (folder / f"{hour}.{current[hour]}.jsonl").write_bytes(body)
    (folder / "index.json").write_text(json.dumps({"current": current}))


# Returns the rows, and the processor time that they took.
def podcount(command, last_hour):
    before = resource.getrusage(resource.RUSAGE_CHILDREN)
    output = subprocess.check_output(
        [os.environ["PROGRAM"], command, "--store", "store", "--rules", "rules.json",
         "--from", hours[0][:10], "--to", hours[last_hour][:10], "--csv"], text=True)
    after = resource.getrusage(resource.RUSAGE_CHILDREN)
    seconds = after.ru_utime + after.ru_stime - before.ru_utime - before.ru_stime
    return output.splitlines()[1:], seconds


expected_rows = [
    f"{show},{episode},{hours[hour]},{expected[episode]},{expected[episode]},complete"
    for show, hour, episode in sorted((name[-1], hour, name) for name, hour in released.items())
]

for window_hours in 1, 24, 168:
    pathlib.Path("rules.json").write_text(json.dumps({
        "threshold": {"percent": 10}, "window_hours": window_hours, "robots": [],
        "editions": [{"episode": episode, "path": f"/{episode}.mp3", "seconds": 600,
                      "audio": [{"start": 0, "end": 10_000}]} for episode in released],
        "releases": [{"episode": episode, "show": episode[-1], "published": f"{hours[hour]}:15:00Z"}
                     for episode, hour in released.items()],
    }))

    # The two take turns, so that a busy machine slows both alike.
    ratios = []
    for _ in range(5):
        rows, seconds = podcount("episodes", RELEASE_DAYS * 24 - 1)
        assert rows == expected_rows, rows
        ratios.append(seconds / podcount("report", HOURS - 1)[1])

    ratio = statistics.median(ratios)
    print(f"with windows of {window_hours} h, episodes takes {ratio:.2f} times as long as report")
    assert ratio <= 2
