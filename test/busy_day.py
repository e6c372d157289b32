#!/usr/bin/env python3
# Runs the built program, $PROGRAM, over real sockets on a busy day whose counts are known from how
# it's made. An argument sets the number of listeners.
import collections
import functools
import hashlib
import http.server
import json
import os
import pathlib
import random
import subprocess
import sys
import threading

DAY = "2026-12-01"
HEADERS = 50_000  # bytes before each episode's audio
MINUTE = 960_000  # bytes of audio
EPISODES = [f"episode-{number:02}" for number in range(20)]

listeners = int(sys.argv[1]) if len(sys.argv) > 1 else 50_000
rng = random.Random(1)
logs = {(host, hour): [] for host in "ab" for hour in range(24)}
expected = collections.Counter()


def send(listener, episode, offset, size, agent="Player/1.0", log=None):
    host, hour = log or (rng.choice("ab"), rng.randrange(23))
    logs[host, hour].append(json.dumps({
        "time": f"{DAY}T{hour:02}:30:00Z", "listener": listener, "agent": agent, "method": "GET",
        "path": f"/{episode}.mp3", "status": 206, "offset": offset, "bytes": size + 300,
        "header_bytes": 300,
    }) + "\n")


def publish():
    for host in "ab":
        os.makedirs(f"hosts/{host}/logs", exist_ok=True)
        listing = []
        for hour in range(24):
            body = "".join(logs[host, hour]).encode()
            pathlib.Path(f"hosts/{host}/logs/{DAY}T{hour:02}.jsonl").write_bytes(body)
            listing.append({"hour": f"{DAY}T{hour:02}", "sha256": hashlib.sha256(body).hexdigest()})
        pathlib.Path(f"hosts/{host}/logs.json").write_text(json.dumps({"logs": listing}))


class Hosts(http.server.SimpleHTTPRequestHandler):
    def log_message(self, *_):
        pass


server = http.server.ThreadingHTTPServer(("127.0.0.1", 0), functools.partial(Hosts, directory="hosts"))
threading.Thread(target=server.serve_forever, daemon=True).start()


def podcount(*arguments):
    url = f"http://127.0.0.1:{server.server_port}"
    settings = {**os.environ, "HOST_A_URL": f"{url}/a", "HOST_B_URL": f"{url}/b"}
    command = [os.environ["PROGRAM"], *arguments, "--store", "store"]
    return subprocess.check_output(command, env=settings, text=True)


def check_report():
    rows = podcount("report", "--rules", "rules.json", "--from", DAY, "--csv").splitlines()
    assert rows[1:] == [f"{DAY},{episode},{expected[episode]},complete" for episode in EPISODES], rows


pathlib.Path("rules.json").write_text(json.dumps({
    "threshold": {"seconds": 60},
    "robots": [f"crawler-{number}/" for number in range(300)],
    "editions": [
        {"episode": episode, "path": f"/{episode}.mp3", "seconds": 1800,
         "audio": [{"start": HEADERS, "end": HEADERS + 30 * MINUTE}]}
        for episode in EPISODES
    ],
}))

# Each listener gets overlapping scraps that make up exactly a minute, or one byte less.
for number in range(listeners):
    episode, kind = rng.choice(EPISODES), rng.choice(["enough", "short", "robot"])
    end = HEADERS + MINUTE - (kind == "short")
    for start in range(0, end, 250_000):
        agent = "Crawler-299/2" if kind == "robot" else "Player/1.0 (Phone; CPU OS 18_2 like Unix; en_us)"
        send(f"{number:032x}", episode, start, min(400_000, end - start), agent)
    expected[episode] += kind == "enough"

# One listener gets a minute in 96,000 scraps, no two of which touch.
for scrap in reversed(range(MINUTE // 10)):
    send("nibbler", EPISODES[0], HEADERS + scrap * 20, 10)
expected[EPISODES[0]] += 1

send("withdrawn", EPISODES[1], 0, 2 * MINUTE, log=("b", 23))
expected[EPISODES[1]] += 1

publish()
assert podcount("sync") == "host a: 24 fetched, 0 unchanged\nhost b: 24 fetched, 0 unchanged\n"
check_report()

logs["b", 23].clear()
expected[EPISODES[1]] -= 1
publish()
assert podcount("sync") == "host a: 0 fetched, 24 unchanged\nhost b: 1 fetched, 23 unchanged\n"
check_report()
