# Reviews

## 2027-01-08, of d4a07b3
Two bugs, both small, and neither in outages. All of this was tried on the built program:

- 600 random stores against a separate byte-by-byte model, mixing outages, windows of 1 to 168 hours
  and missing, unfetched or unreadable logs. Every figure, status, `!` hour, median and exit code of
  `report` and `episodes` agreed.
- Odd lines, paths, tokens, times and outages, the years 0 and 9999, and the longest window.
- Hosts that page, fail, stall, trickle, redirect, break off or replace a log. Killed syncs, several
  runs at once, files cut short, links, and one store inside another. No key was printed.
- A year of logs with 2,000 episodes, and a month of 12 million lines.

### Bugs
**1. Different listeners become one, if their tokens differ only in an escaped half of a surrogate
pair.** That's how Python's `surrogateescape` and `json` write a byte that isn't UTF-8. Use
example/rules.json, make this host a's log for 2026-12-01T00, and leave the day's other 47 empty:

    {"time": "2026-12-01T00:01:00Z", "listener": "u\udce8", "agent": "P", "method": "GET", "path": "/tides.mp3", "status": 200, "bytes": 700000}
    {"time": "2026-12-01T00:01:00Z", "listener": "u\udce9", "agent": "P", "method": "GET", "path": "/tides.mp3", "status": 206, "bytes": 500000, "offset": 700000}

- Right: 0 downloads, since each got 500,000 of the 960,000 bytes of audio that are needed (rule 1).
  Marking the day would be right too, as happens when those bytes are written raw.
- Seen: `2026-12-01  1 download`, complete, with no remark and exit 0. If both lines are instead
  200s of 2,000,000 bytes, `episodes --days 1` gives `1 download, 1 listener`, and not 2 of each.

**2. A long list of robots turns seconds into minutes.** Take December with 8,000 lines in each log,
12 million in all, each with an ordinary 73-byte agent. Give `robots` 1,000 names that match none of
them, `Crawler0/` to `Crawler999/`, as if a published list had been pasted in.

- Right: not far over the 14 s that the month's report takes with one name. The output is the same.
- Seen: 115 s, and 42 s with 300 names. On 2 million lines, `episodes` goes from 1.3 s to 17 s.

### For the owner to decide
These follow from README.md or NOTES.md, but could hurt. In 1 to 6, the true figure is 4 downloads:
three in a's log for 05:00, and one in b's.

1. **Swapped URLs can still destroy a log.** Both hosts get a new `?key=`, which needs
   `--moved a --moved b`, and the new URLs are given the wrong way round after a has expired its
   log. Sync exits with 0 and deletes the only copy. The day shows 1, complete, and the right URLs
   are then refused, even with `--moved`. So it goes for a swap on an older store's first sync.
2. **One host can be given as both,** by `127.0.0.1` and `localhost`, or by `?a=1&b=2` and
   `?b=2&a=1`. Sync exits with 0, and the day shows 3, complete.
3. **An outage that's written too long hides logs that the store doesn't know of.** With b's outage
   running into the future and its listing answering 401, the day and the episode show 3, complete,
   and the show's line uses that. Only sync's exit code tells. `report` even calls a day in 2030
   complete, if both hosts' outages reach it.
4. **An index that's cut short can't be mended.** `report` and `sync --recheck` exit with 3. If it's
   removed, the host's expired logs stop counting, though their files are still there. The day shows
   1, incomplete, or 1, complete if an outage covers that hour.
5. **A failed listing marks no day.** After a withdraws its log and its listing fails, the day still
   shows 4, complete. The owner has already accepted this.
6. **An outage doesn't excuse the log that a host was writing when it failed.** If b's last line is
   cut off, the day stays incomplete, though the ticket says that an outage's hours get no `!`. This
   is the open question in NOTES.md.
7. **`episodes` has no `?` remarks,** as its ticket asked. If an episode's path is wrong in the
   rules, or its requests have no token, it shows 0 downloads, complete, and goes into the median.
8. **Sync gives up on a host only for timeouts.** One that answers 504 for every log costs 5 s a
   log, and 429 with `Retry-After: 20` costs a minute. At those rates a month of logs takes 1 or 12
   hours, and reports wait for the sync.

## 2027-01-08, a second review, of f54cf88
Three more bugs. The code is as above, so this looked elsewhere, again on the built program:

- 150 random histories of ten syncs, with late, replaced, restored and expired logs, failed pages
  and downloads, damaged copies and `--recheck`. After each sync, its exit code, the store's files
  and the day's figure and status agreed with a separate model.
- 40,000 lines, most of them mangled, against a separate reader. No difference was harmful: an
  offset such as `+0000` is accepted, `2e6` bytes is unreadable, and absurd statuses vary.
- Odd URLs, tokens, options and store paths, resumed downloads, an untrusted certificate, a first
  sync of three years (37 s), and one host's sync during the other's long `--recheck`.
- Long windows together with many listeners.

In bug 1 and gaps 1 to 4, the store starts from the logs above: three downloads in a's log for
2026-12-01T05, one in b's, and the day's other logs empty.

### Bugs
**1. A changed URL is accepted without `--moved`, if its query differs only in escaped bytes that
aren't UTF-8.** Few URLs have those, but it loses data. Sync with a's URL ending in
`/?account=caf%E8`, and let that account expire its log for 05:00. Sync with `/?account=caf%E9`,
which lists empty logs for the day, and then with the first URL again.

- Right: the second sync exits with 2 and changes nothing, as it does for `?account=cafe`. The day
  still shows 4. A new query is a new URL, by NOTES.md, and rule 7 forbids it to replace a log.
- Seen: each sync exits with 0, the only copy of the log is deleted, and the day shows 1, complete.
  Given as hosts a and b, those two URLs are refused as "the same".

**2. A long window turns a report's seconds into minutes.** Take 2025-10-27 to 2026-10-25, with 350
lines in each log, 6.1 million in all. Each is a 200 of 2,000,000 bytes of /tides.mp3, with a
32-byte token of its own. Report on those days with example/rules.json and `"window_hours": 8736`,
as a network would that counts a listener once in 52 weeks.

- Right: about the 10 s that it takes with a window of 24 hours, since the logs and the output are
  the same. `episodes --days 364`, released on the first day, counts that long window in 14 s.
- Seen: 134 s, and as long for the last day alone. With a window of 13 weeks, it takes 40 s.

**3. A `!` remark gives too few unreadable lines, if adjoining hours fail alike.** Use
example/rules.json, make this host a's log for each of 2026-12-01T00, T01 and T02, with that hour in
its `time`, and leave the day's other logs empty:

    {"time": "2026-12-01T00:01:00Z", "listener": "u", "agent": "P", "method": "GET", "path": "/tides.mp3", "status": 206, "bytes": 2000000}

- Right: remarks that come to 3 lines, as they do if the line is at a different place in each log.
- Seen: `! host a, 2026-12-01T00 to 2026-12-01T02: 1 line can't be read, first line 1: …`, from
  `report` and `episodes`. With 24 such logs it's still "1 line". Figures and statuses are right.

### For the owner to decide
These follow from the design, but could hurt. The earlier eight are still open.

1. **A wrong token can destroy a log, as a wrong URL once did.** If a host tells accounts by their
   bearer token, one sync with a test account's HOST_A_TOKEN replaces a's logs with that account's
   empty ones, and exits with 0. If the real log has expired, the day shows 1, complete, for good.
2. **A move deletes the old address's logs for any hour that the new one lists too.** If the new
   server has empty logs from before it took any traffic, `sync --moved a` exits with 0, and the day
   goes from 4 to 1, complete.
3. **A stale listing undoes a replacement.** Host a corrects its log to one download, and the day
   shows 2. If a cache then serves the old listing and log, sync deletes the correction, and the day
   shows 4, complete. It stays so if the hour expires before the next sync.
4. **A log that leaves the listing before it's fetched needs `--recheck`, and nothing says so.**
   After one failed download, plain syncs exit with 0, and the day shows 1, with "the latest version
   hasn't been fetched". While the host still serves the file, `--recheck` brings the day to 4.
5. **One listen across midnight counts twice, or not at all.** Two adjoining scraps, asked for 30 s
   apart and logged at 23:00 and 00:00, give 2 downloads if each has 5,000,000 bytes, and 0 if each
   has 600,000. Both days are complete. Midnight UTC is evening in the Americas.
6. **Real listeners can drop out of a complete day.** With `bot` in `robots`, a CUBOT phone is a
   robot, with no remark. And a `?` names just the commonest unknown path, so 51 requests for `/`
   hide 50 for an edition that the rules lack.
7. **Some ordinary hosts can't be synced,** though sync says so and exits with 1. One late log at
   the end of a listing stops all of that host's logs. So does `"more": null`, or redirecting the
   downloads to another origin, such as a storage bucket.
8. **Nothing limits a sync's wait for the store, or a download's size.** Two loops of 1.5 s reports
   kept a sync out until they stopped, 40 s later. An endless log sent 1.2 GB in the 3 s that
   `--log-timeout 3` gave it, and the default gives it 600 s.
