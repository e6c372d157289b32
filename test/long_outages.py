#!/usr/bin/env python3
# Runs the built program, $PROGRAM, on ten years of missing logs and many outages, and compares its
# remarks with the hours that are left. An argument sets the number of short outages.
import itertools
import random
import sys

from common import count, edition, hours_from, release, write_rules, write_store

DAYS = 3650

short_outages = int(sys.argv[1]) if len(sys.argv) > 1 else 2000
rng = random.Random(1)
hours = hours_from("2017-01-01", DAYS * 24)

# The only log is host a's of the last hour, so the episode isn't running.
write_store("a", [(hours[-1], [])])
missing = {"a": set(range(len(hours) - 1)), "b": set(range(len(hours)))}

outages = [("a", 0, 30_000), ("b", 20_000, 50_000)]
for _ in range(short_outages):
    first = rng.randrange(len(hours) - 100)
    outages.append((rng.choice("ab"), first, first + rng.randrange(100)))
rng.shuffle(outages)
for host, first, last in outages:
    missing[host].difference_update(range(first, last + 1))

write_rules(
    editions=[edition("tides")],
    releases=[release("tides", "Coast", f"{hours[0]}:00:00Z")],
    outages=[{"host": host, "from": hours[first], "to": hours[last]}
             for host, first, last in outages],
)


def remarks(numbers):
    for host in "ab":
        for is_missing, run in itertools.groupby(numbers, lambda hour: hour in missing[host]):
            if is_missing:
                first, *rest = [hours[hour] for hour in run]
                yield f"! host {host}, {' to '.join([first] + rest[-1:])}: no log was listed"


def check(command, options, expected):
    lines = count(command, hours, *options, exit_code=1)
    assert [line.strip() for line in lines] == expected, command


days = []
for midnight in range(0, len(hours), 24):
    left = list(remarks(range(midnight, midnight + 24)))
    days += [f"{hours[midnight][:10]}  0 downloads{'  INCOMPLETE' if left else ''}", *left]
check("report", [], days)

check("episodes", ["--days", str(DAYS)], [
    "Coast  no complete episode",
    f"tides  {hours[0]}  0 downloads, 0 listeners  INCOMPLETE",
    *remarks(range(len(hours))),
])
