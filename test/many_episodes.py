#!/usr/bin/env python3
# Runs the built program, $PROGRAM, on hundreds of episodes whose figures are known from how they're
# made, and times it against a report. An argument sets the number of listeners of each episode.
import collections
import random
import sys

from common import (count, edition, hours_from, log_line, release, times_as_long, write_rules,
                    write_store)

START = "2026-11-02"  # a Monday
RELEASE_DAYS = 14
PERIOD = 30 * 24
HOURS = RELEASE_DAYS * 24 + PERIOD

listeners = int(sys.argv[1]) if len(sys.argv) > 1 else 300
rng = random.Random(1)
released = {f"episode-{number:03}": rng.randrange(RELEASE_DAYS * 24) for number in range(500)}
hours = hours_from(START, HOURS)

# Each listener gets half of what's needed from each host, in one hour.
requests = collections.defaultdict(list)
expected = collections.Counter()
for episode, start in released.items():
    for listener in rng.sample(range(listeners * 20), listeners):
        hour = rng.randrange(HOURS)
        requests[hour].append((episode, listener))
        expected[episode] += start <= hour < start + PERIOD

for host, offset in ("a", 0), ("b", 500):
    write_store(host, (
        (hour, [log_line(hour, f"{listener:032x}", episode, status=206, offset=offset, bytes=500)
                for episode, listener in requests[number]])
        for number, hour in enumerate(hours)))

expected_rows = [
    f"{show},{episode},{hours[hour]},{expected[episode]},{expected[episode]},complete"
    for show, hour, episode in sorted((name[-1], hour, name) for name, hour in released.items())
]


def run_episodes():
    rows = count("episodes", hours[:RELEASE_DAYS * 24], "--csv")
    assert rows[1:] == expected_rows, rows


for window_hours in 1, 24, 168:
    write_rules(
        window_hours=window_hours,
        editions=[edition(episode) for episode in released],
        releases=[release(episode, episode[-1], f"{hours[hour]}:15:00Z")
                  for episode, hour in released.items()],
    )
    ratio = times_as_long(run_episodes, lambda: count("report", hours, "--csv"))
    print(f"with windows of {window_hours} h, episodes takes {ratio:.2f} times as long as report")
    assert ratio <= 2
