# Reviews

## 2027-01-08, of d4a07b3
Two bugs, both small, and neither in outages. All of this was tried on the built program:

- 600 random stores against a separate byte-by-byte model, mixing outages, windows of 1 to 168 hours
  and missing, unfetched or unreadable logs. Every figure, status, `!` hour, median and exit code of
  `report` and `episodes` agreed.
- Odd lines, paths, tokens, times and outages, the years 0 and 9999, and the longest window.
- Hosts that page, fail, stall, trickle, redirect, break off or replace a log. Killed syncs, several
  runs at once, files cut short, links, and one store inside another. No key was printed.
- A year of logs with 2,000 episodes, and a month of 12 million lines.

### Bugs
**1. Different listeners become one, if their tokens differ only in an escaped half of a surrogate
pair.** That's how Python's `surrogateescape` and `json` write a byte that isn't UTF-8. Use
example/rules.json, make this host a's log for 2026-12-01T00, and leave the day's other 47 empty:

    {"time": "2026-12-01T00:01:00Z", "listener": "u\udce8", "agent": "P", "method": "GET", "path": "/tides.mp3", "status": 200, "bytes": 700000}
    {"time": "2026-12-01T00:01:00Z", "listener": "u\udce9", "agent": "P", "method": "GET", "path": "/tides.mp3", "status": 206, "bytes": 500000, "offset": 700000}

- Right: 0 downloads, since each got 500,000 of the 960,000 bytes of audio that are needed (rule 1).
  Marking the day would be right too, as happens when those bytes are written raw.
- Seen: `2026-12-01  1 download`, complete, with no remark and exit 0. If both lines are instead
  200s of 2,000,000 bytes, `episodes --days 1` gives `1 download, 1 listener`, and not 2 of each.

**2. A long list of robots turns seconds into minutes.** Take December with 8,000 lines in each log,
12 million in all, each with an ordinary 73-byte agent. Give `robots` 1,000 names that match none of
them, `Crawler0/` to `Crawler999/`, as if a published list had been pasted in.

- Right: not far over the 14 s that the month's report takes with one name. The output is the same.
- Seen: 115 s, and 42 s with 300 names. On 2 million lines, `episodes` goes from 1.3 s to 17 s.

### For the owner to decide
These follow from README.md or NOTES.md, but could hurt. In 1 to 6, the true figure is 4 downloads:
three in a's log for 05:00, and one in b's.

1. **Swapped URLs can still destroy a log.** Both hosts get a new `?key=`, which needs
   `--moved a --moved b`, and the new URLs are given the wrong way round after a has expired its
   log. Sync exits with 0 and deletes the only copy. The day shows 1, complete, and the right URLs
   are then refused, even with `--moved`. So it goes for a swap on an older store's first sync.
2. **One host can be given as both,** by `127.0.0.1` and `localhost`, or by `?a=1&b=2` and
   `?b=2&a=1`. Sync exits with 0, and the day shows 3, complete.
3. **An outage that's written too long hides logs that the store doesn't know of.** With b's outage
   running into the future and its listing answering 401, the day and the episode show 3, complete,
   and the show's line uses that. Only sync's exit code tells. `report` even calls a day in 2030
   complete, if both hosts' outages reach it.
4. **An index that's cut short can't be mended.** `report` and `sync --recheck` exit with 3. If it's
   removed, the host's expired logs stop counting, though their files are still there. The day shows
   1, incomplete, or 1, complete if an outage covers that hour.
5. **A failed listing marks no day.** After a withdraws its log and its listing fails, the day still
   shows 4, complete. The owner has already accepted this.
6. **An outage doesn't excuse the log that a host was writing when it failed.** If b's last line is
   cut off, the day stays incomplete, though the ticket says that an outage's hours get no `!`. This
   is the open question in NOTES.md.
7. **`episodes` has no `?` remarks,** as its ticket asked. If an episode's path is wrong in the
   rules, or its requests have no token, it shows 0 downloads, complete, and goes into the median.
8. **Sync gives up on a host only for timeouts.** One that answers 504 for every log costs 5 s a
   log, and 429 with `Retry-After: 20` costs a minute. At those rates a month of logs takes 1 or 12
   hours, and reports wait for the sync.
