# What the scripts share. Each runs in an empty folder, where it keeps store/ and rules.json.
import datetime
import hashlib
import json
import os
import pathlib
import resource
import statistics
import subprocess


def hours_from(date, count):
    midnight = datetime.datetime.fromisoformat(date)
    return [f"{midnight + datetime.timedelta(hours=hour):%Y-%m-%dT%H}" for hour in range(count)]


def log_line(hour, listener, episode, agent="Player/1.0", **response):
    return json.dumps({
        "time": f"{hour}:30:00Z", "listener": listener, "agent": agent, "method": "GET",
        "path": f"/{episode}.mp3", **response,
    }) + "\n"


# Puts a host's logs in the store, without a sync. Each log is an hour and its lines.
def write_store(host, logs):
    folder = pathlib.Path("store", host)
    folder.mkdir(parents=True)
    current = {}
    for hour, lines in logs:
        body = "".join(lines).encode()
        current[hour] = hashlib.sha256(body).hexdigest()
        (folder / f"{hour}.{current[hour]}.jsonl").write_bytes(body)
    (folder / "index.json").write_text(json.dumps({"current": current}))


# With these defaults and those of write_rules, a download needs 1,000 bytes.
def edition(episode, seconds=600, start=0, end=10_000):
    return {"episode": episode, "path": f"/{episode}.mp3", "seconds": seconds,
            "audio": [{"start": start, "end": end}]}


def release(episode, show, published):
    return {"episode": episode, "show": show, "published": published}


def write_rules(**fields):
    rules = {"threshold": {"percent": 10}, "robots": [], **fields}
    pathlib.Path("rules.json").write_text(json.dumps(rules))


# Runs the built program, $PROGRAM, checks its exit code and returns what it printed.
def podcount(*arguments, exit_code=0, variables=None):
    ran = subprocess.run([os.environ["PROGRAM"], *arguments, "--store", "store"],
                         env={**os.environ, **(variables or {})}, capture_output=True, text=True)
    assert ran.returncode == exit_code, (ran.returncode, ran.stderr)
    return ran.stdout


# Runs `report` or `episodes` for the days that these hours are in, and returns its lines.
def count(command, hours, *options, exit_code=0):
    dates = ["--from", hours[0][:10], "--to", hours[-1][:10]]
    output = podcount(command, "--rules", "rules.json", *dates, *options, exit_code=exit_code)
    return output.splitlines()


# Returns the processor time of the programs that `run` starts.
def processor_seconds(run):
    before = resource.getrusage(resource.RUSAGE_CHILDREN)
    run()
    after = resource.getrusage(resource.RUSAGE_CHILDREN)
    return after.ru_utime + after.ru_stime - before.ru_utime - before.ru_stime


# The two take turns, so that a busy machine slows both alike.
def times_as_long(run, baseline):
    return statistics.median(processor_seconds(run) / processor_seconds(baseline) for _ in range(5))
