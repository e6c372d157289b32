#!/usr/bin/env python3
# Times the built program, $PROGRAM, on a month of logs, with 1,000 robots' names against one. An
# argument sets the number of lines in each log, and 1350 makes 2 million in all.
import random
import sys

from common import (count, edition, hours_from, log_line, release, times_as_long, write_rules,
                    write_store)

HOURS = hours_from("2026-12-01", 31 * 24)

lines_per_log = int(sys.argv[1]) if len(sys.argv) > 1 else 200
rng = random.Random(1)


def word():
    return "".join(rng.choices("abcdefghijklmnopqrstuvwxyz", k=rng.randint(7, 12))).title()


agents = [
    f"Mozilla/5.0 (Linux; Android {rng.randint(9, 16)}; {word()}) AppleWebKit/537.36 {word()}/{number}"
    for number in range(5000)
]

for host in "ab":
    write_store(host, (
        (hour, [log_line(hour, f"{listener:032x}", "tides", rng.choice(agents),
                         status=200, bytes=1000)
                for listener in range(lines_per_log)])
        for hour in HOURS))

# No name matches an agent, so every listener counts on every day.
expected_rows = {
    "report": [f"{hour[:10]},tides,{lines_per_log},complete" for hour in HOURS[::24]],
    "episodes": [f"Coast,tides,{HOURS[0]},{30 * lines_per_log},{lines_per_log},complete"],
}


def run(command, robots):
    write_rules(robots=robots, editions=[edition("tides")],
                releases=[release("tides", "Coast", f"{HOURS[0]}:00:00Z")])
    rows = count(command, HOURS, "--csv")
    assert rows[1:] == expected_rows[command], rows


def check(kind, robots):
    for command in expected_rows:
        ratio = times_as_long(lambda: run(command, robots), lambda: run(command, robots[:1]))
        print(f"with 1,000 {kind} names, {command} takes {ratio:.2f} times as long as with one")
        assert ratio <= 2


check("numbered", [f"Crawler{number}/" for number in range(1000)])
check("unrelated", [word() for _ in range(1000)])

# Each of these is part of an agent, but for one character, so no quick look can rule it out.
near_misses = []
for agent in agents[:1000]:
    start = rng.randrange(len(agent) - 30)
    name = list(agent[start:start + 30])
    name[rng.choice([0, 15, 29])] = rng.choice("!#$%&*+=?@")
    near_misses.append("".join(name))
check("nearly matching", near_misses)
