# Notes

## Open questions
None.

## Rules that must always hold
1. An episode counts when enough audio of one edition reached one listener, and only then.
2. Bytes delivered twice count once toward the threshold, even when they came from different hosts.
3. Headers, artwork and known robots never count.
4. A listener counts at most once per episode in each counting window.
5. A replaced log file removes everything its earlier version contributed.
6. A day is never shown as complete while a log that could change its count is missing.
7. Once the store knows a host's URL, no other address adds to, replaces or removes that host's
   logs, unless the user said that it moved.
8. A line that can't be read always marks its day, unless its status, method or agent shows that it
   couldn't have counted.
9. `report` and `episodes` count the same downloads. An episode published at midnight UTC has
   exactly the sum of its N daily figures.
10. An episode is never shown as complete, or used in its show's line, while a log that could change
    its figures is missing.
11. Nobody counts twice in one figure of listeners.
12. An outage excuses only its own host, and only those of its hours for which that host listed no
    log.
13. No sync deletes a log that was fetched, and a replaced one never counts.
14. Different listeners are never taken for one, nor are URLs whose queries differ by more than
    spelling.

## Other rules
- A download belongs to the hour, and so the day, in which it reached the threshold.
- Windows follow the UTC clock, end to end from Monday, 1970-01-05. A transfer that straddles the
  end of one is judged as two, and may count in both or in neither.
- A missing log marks its own day, and the later days that its window reaches.
- If a host listed no log for an hour of its outage, there's none to miss, under rules 6 and 10 too.
  A log that it did list for such an hour counts like any other.
- An outage may be in the future. `report` takes its word, so a day that's all outage at both hosts
  is complete, even past the store's newest hour.
- Both hosts speak the protocol in README.md, without gzip. A gzipped log is unreadable.
- A listener has the same token at both hosts.
- A log that leaves its host's listing has expired, and still counts. A host withdraws a log by
  replacing it with an empty one.
- A failed listing marks no day. Until a sync gets a host's whole listing, a log that it has
  replaced still counts, and only sync's exit code tells.
- A log stops counting as soon as a sync has listed its replacement, even if that can't be fetched.
  If its host lists it again, it's the current version again, and counts.
- Sync names a log just before it saves the index that replaces it, even if that log was never
  fetched. If the save fails, the log still counts, and the next sync names it again.
- A listing is used only if all of its pages arrive and make sense.
- A log whose hour isn't over is left for a later sync.
- A log that has left its listing is only looked at by `--recheck`, which asks the host for it if
  the copy is missing or damaged. So a log that's lost for good doesn't fail every plain sync.
- One host's failure doesn't stop the other's sync, and one log's doesn't stop the next. But after
  three downloads in a row have timed out, the rest of that host's are left for the next sync,
  which begins with them.
- A whole sync has no time limit. Only each log and each page of a listing has one.
- The two hosts' URLs have to differ by more than their spelling, or http and https. Two names for
  one machine aren't noticed.
- A URL is never printed, and the store keeps only its SHA-256, in the host's address.txt. A new
  query, such as a new key, is a new URL.
- Two queries are one if their names and values are the same bytes, in the same order, once their
  escapes are undone. A `+` spells a space, and `?k` spells `?k=`.
- If a host's address.txt is damaged or can't be read, that host isn't synced, the other can't move,
  and sync exits with 3. Removing the file makes the store take that URL from its next sync.
- Only a GET that got 200 or 206 delivers anything. A path's query is ignored, so each edition needs
  a path of its own.
- Paths are compared with their percent escapes undone, in the logs and in the rules. Case matters
  in an edition's path.
- A listener token that's missing, blank or "-" is no token. Such requests, and those for unknown
  paths, don't make a day incomplete.
- A log's readable lines count even if others are unreadable. Blank lines are skipped.
- A host's adjoining logs share a remark if each has as many unreadable lines, and the first is at
  the same place for the same reason. The remark gives their total, and each log's first line.
- A status of 404.0 is a whole number, and "404" isn't. A line that repeats its status, method or
  agent is skipped for that field only if each of the values would have it skipped.
- A sync waits for other runs on the same store, and `report` and `episodes` wait for a sync.
- The names of shows and episodes are compared exactly, so "Coast" and "coast" are two shows.
- A release's time may have a space for its T, as RFC 3339 allows, but an offset of -05 or -0500 is
  refused. A leap second is in the hour that it ends.
