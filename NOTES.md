# Notes

## Open questions
None.

## Rules that must always hold
1. An episode counts when enough audio of one edition reached one listener, and only then. Headers,
   artwork and known robots never count.
2. Bytes delivered twice count once toward the threshold, even when they came from different hosts.
3. A listener counts at most once per episode in each counting window, and once in a figure of
   listeners. Different listeners are never taken for one.
4. `report` and `episodes` count the same downloads. An episode published at midnight UTC has
   exactly the sum of its N daily figures.
5. Nothing that a replaced log contributed still counts, but no sync deletes a log that was fetched.
6. While a log that could change its figures is missing, no day or episode is shown as complete,
   and no episode is used in its show's line. An outage excuses only its own host, and only those
   of its hours for which that host listed no log.
7. A line that can't be read always marks its day, unless its status, method or agent shows that it
   couldn't have counted.
8. Once the store knows a host's URL, no other URL adds to or replaces that host's logs, unless the
   user said that it moved. URLs whose queries differ by more than spelling are never taken for one.

## Other rules
### Counting
- A download belongs to the hour, and so the day, in which it reached the threshold.
- An outage may be in the future. `report` takes its word, so a day that's all outage at both hosts
  is complete, even past the store's newest hour.
- The names of shows and episodes are compared exactly, so "Coast" and "coast" are two shows.
- A release's time may have a space for its T, as RFC 3339 allows, but an offset of -05 or -0500 is
  refused. A leap second is in the hour that it ends.

### A log's lines
- A listener has the same token at both hosts.
- A listener token that's missing, blank or "-" is no token. Such requests, and those for unknown
  paths, don't make a day incomplete.
- A path's query is ignored, so each edition needs a path of its own. Paths are compared with their
  percent escapes undone, in the logs and in the rules. Case matters in an edition's path.
- A log's readable lines count even if others are unreadable. Blank lines are skipped, and a gzipped
  log is unreadable.
- A status of 404.0 is a whole number, and "404" isn't. A line that repeats its status, method or
  agent is skipped for that field only if each of the values would have it skipped.
- A host's adjoining logs share a remark if each has as many unreadable lines, and the first is at
  the same place for the same reason. The remark gives their total, and each log's first line.

### Syncing
- A listing is used only if all of its pages arrive and make sense.
- Until a sync gets a host's whole listing, a log that the host has replaced still counts.
- A log that leaves its host's listing has expired, and still counts. A host withdraws a log by
  replacing it with an empty one.
- An expired log is only looked at by `--recheck`, which asks the host for it if the copy is missing
  or damaged. So a log that's lost for good doesn't fail every plain sync.
- If a host lists a replaced version again, it's the current version again, and counts.
- Sync names a log just before it saves the index that replaces it, even if that log was never
  fetched. If the save fails, the log still counts, and the next sync names it again.
- One host's failure doesn't stop the other's sync, and one log's doesn't stop the next.
- A sync begins with the logs that an earlier one left after three timeouts in a row.
- A whole sync has no time limit. Only each log and each page of a listing has one.
- A sync waits for other runs on the same store, and `report` and `episodes` wait for a sync.

### The hosts' URLs
- The two hosts' URLs have to differ by more than their spelling, or http and https.
- A URL is never printed, and the store keeps only its SHA-256, in the host's address.txt.
- A new query, such as a new key, is a new URL. Two queries are one if their names and values are
  the same bytes, in the same order, once their escapes are undone. A `+` spells a space, and `?k`
  spells `?k=`.
- If a host's address.txt is damaged or can't be read, that host isn't synced, the other can't move,
  and sync exits with 3. Removing the file makes the store take that URL from its next sync.
