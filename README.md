# podcount

Counts podcast downloads from the request logs of two download hosts. It pieces partial transfers
together, and counts an episode only when enough of its audio reached one listener.

    podcount sync --store DIR [--recheck]
    podcount report --store DIR --rules FILE --from DATE [--to DATE] [--csv]

`sync` fetches new, late and replaced logs into a folder, and with `--recheck` it also mends damaged
copies. HOST_A_URL and HOST_B_URL name the hosts, and HOST_A_TOKEN and HOST_B_TOKEN are their bearer
tokens, if they need any. `report` calls nobody. It counts afresh from that folder, so it's as
current as the last sync, and a change to the rules applies to past days too. Days are in UTC.

The exit code is 1 if something couldn't be fetched or a day is incomplete, 2 for a mistake in the
options, settings or rules, and 3 if the store or the output failed.

## Try it
Build tmp/main with `stet build`. Then, with the two hosts in example/:

    timeout 10 python3 -m http.server 8000 --bind 127.0.0.1 --directory example & sleep 1
    export HOST_A_URL=http://127.0.0.1:8000/a HOST_B_URL=http://127.0.0.1:8000/b
    tmp/main sync --store data
    tmp/main report --store data --rules example/rules.json --from 2026-12-01

Their six requests come to one download:

    2026-12-01  1 download  INCOMPLETE
      tides: 1
      ! host a, 2026-12-01T01 to 2026-12-01T23: no log was listed
      ! host b, 2026-12-01T01 to 2026-12-01T23: no log was listed

A `!` says why a day is incomplete: a log is missing, damaged or has unreadable lines. A `?` tells
of requests that were left out because they had no listener token, or a path that the rules don't
know. `--csv` prints `date,episode,downloads,status`, and puts those remarks on standard error.

## The rules file
See example/rules.json.

| Field | Meaning |
|-|-|
| `threshold` | `{"seconds": N}` or `{"percent": N}` of an edition's audio. Seconds go by its average bit rate, and a shorter episode is needed whole |
| `window_hours` | The length of a counting window. The default, 24, is a UTC day, and 168 is a week from Monday |
| `robots` | A request is a robot's if its user agent contains one of these, in either ASCII case |
| `other_files` | Optional endings of paths that aren't episodes, such as covers, and need no remark |
| `editions` | Each file's `episode`, `path`, length in `seconds`, and `audio`: the bytes from each `start` up to but not including its `end`. The rest is headers and artwork |

## What a host serves
- `GET /logs.json` gives `{"logs": [{"hour": "2026-12-01T00", "sha256": "…"}]}`, oldest first, with
  checksums in lower-case hex. If it adds `"more": true`, the next page is `/logs.json?after=HOUR`.
  A new checksum means that the log was replaced. An hour with no requests needs an empty log.
- `GET /logs/2026-12-01T00.jsonl` gives a line of JSON for each request, with `time` (RFC 3339, and
  within that hour), `listener`, `agent`, `method`, `path`, `status`, and the `bytes` that were
  really sent. A 206 needs the `offset` at which it began. If `bytes` includes HTTP headers,
  `header_bytes` says how many.

## What's proved and what's tested
Proved:
- A byte counts once toward the threshold, however often and in whatever order it was delivered.
- A delivery is credited to its own listener and edition, and only its audio is.
- A window counts a listener for an episode exactly when one edition's credit reaches the bytes that
  it needs, and never a second time.
- A threshold comes to the fewest bytes that meet it: at least one, and at most all of the audio.
- A request that's recognized as a robot's delivers nothing, and none delivers more than its body.

Only tested:
- Reading the rules and the logs, recognizing robots, and printing the report.
- Where windows begin and end, which days are marked, and that a replaced log leaves nothing behind.
  These are compared with a slow model on generated logs.
- Syncing, against fake hosts, with network faults, crashes, power cuts and two runs at once.

Each log's checksum is checked when it's fetched, and again before it's counted.
