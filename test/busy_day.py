#!/usr/bin/env python3
# Runs the built program, $PROGRAM, over real sockets on a busy day whose counts are known from how
# it's made. An argument sets the number of listeners.
import collections
import functools
import hashlib
import http.server
import json
import os
import pathlib
import random
import sys
import threading

from common import count, edition, hours_from, log_line, podcount, write_rules

DAY = "2026-12-01"
HOURS = hours_from(DAY, 24)
HEADERS = 50_000  # bytes before each episode's audio
MINUTE = 960_000  # bytes of audio
EPISODES = [f"episode-{number:02}" for number in range(20)]

listeners = int(sys.argv[1]) if len(sys.argv) > 1 else 50_000
rng = random.Random(1)
logs = {(host, hour): [] for host in "ab" for hour in HOURS}
expected = collections.Counter()


def send(listener, episode, offset, size, agent="Player/1.0", log=None):
    host, hour = log or (rng.choice("ab"), rng.choice(HOURS[:-1]))
    logs[host, hour].append(log_line(hour, listener, episode, agent, status=206, offset=offset,
                                     bytes=size + 300, header_bytes=300))


def publish():
    for host in "ab":
        os.makedirs(f"hosts/{host}/logs", exist_ok=True)
        listing = []
        for hour in HOURS:
            body = "".join(logs[host, hour]).encode()
            pathlib.Path(f"hosts/{host}/logs/{hour}.jsonl").write_bytes(body)
            listing.append({"hour": hour, "sha256": hashlib.sha256(body).hexdigest()})
        pathlib.Path(f"hosts/{host}/logs.json").write_text(json.dumps({"logs": listing}))


class Hosts(http.server.SimpleHTTPRequestHandler):
    def log_message(self, *_):
        pass


server = http.server.ThreadingHTTPServer(("127.0.0.1", 0), functools.partial(Hosts, directory="hosts"))
threading.Thread(target=server.serve_forever, daemon=True).start()


def sync():
    url = f"http://127.0.0.1:{server.server_port}"
    return podcount("sync", variables={"HOST_A_URL": f"{url}/a", "HOST_B_URL": f"{url}/b"})


def check_report():
    rows = count("report", HOURS, "--csv")
    assert rows[1:] == [f"{DAY},{episode},{expected[episode]},complete" for episode in EPISODES], rows


write_rules(
    threshold={"seconds": 60},
    robots=[f"crawler-{number}/" for number in range(300)],
    editions=[edition(episode, 1800, HEADERS, HEADERS + 30 * MINUTE) for episode in EPISODES],
)

# Each listener gets overlapping scraps that make up exactly a minute, or one byte less.
for number in range(listeners):
    episode, kind = rng.choice(EPISODES), rng.choice(["enough", "short", "robot"])
    end = HEADERS + MINUTE - (kind == "short")
    for start in range(0, end, 250_000):
        agent = "Crawler-299/2" if kind == "robot" else "Player/1.0 (Phone; CPU OS 18_2 like Unix; en_us)"
        send(f"{number:032x}", episode, start, min(400_000, end - start), agent)
    expected[episode] += kind == "enough"

# One listener gets a minute in 96,000 scraps, no two of which touch.
for scrap in reversed(range(MINUTE // 10)):
    send("nibbler", EPISODES[0], HEADERS + scrap * 20, 10)
expected[EPISODES[0]] += 1

send("withdrawn", EPISODES[1], 0, 2 * MINUTE, log=("b", HOURS[-1]))
expected[EPISODES[1]] += 1

publish()
assert sync() == "host a: 24 fetched, 0 unchanged\nhost b: 24 fetched, 0 unchanged\n"
check_report()

logs["b", HOURS[-1]].clear()
expected[EPISODES[1]] -= 1
publish()
assert sync() == "host a: 0 fetched, 24 unchanged\nhost b: 1 fetched, 23 unchanged\n"
check_report()
