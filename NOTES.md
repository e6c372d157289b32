# Notes

## Open questions
- **What is a counting window?** The spec doesn't say. Here windows are fixed stretches of the UTC
  clock, a day long unless the rules say otherwise. So a transfer that straddles the end of a window
  is judged as two, and may count in both or in neither. A window that began with each listener's
  first request would avoid that, but one missing log could then put every later day in doubt.
- **What do the hosts' listings and logs look like?** The spec names no vendor, so both hosts are
  taken to speak one small protocol of this program's own, with one log for each hour.
- **Do both hosts give a listener the same token?** They're taken to. If they don't, bytes can't be
  merged across hosts, and one person can count twice.
- **Is a log that leaves a host's listing withdrawn, or just expired?** It's taken to have expired,
  so it still counts. A host withdraws a log by replacing it with an empty one.

## Rules that must always hold
1. An episode counts when enough audio of one edition reached one listener, and only then.
2. Bytes delivered twice count once toward the threshold, even when they came from different hosts.
3. Headers, artwork and known robots never count.
4. A listener counts at most once per episode in each counting window.
5. A replaced log file removes everything its earlier version contributed.
6. A day is never shown as complete while a log that could change its count is missing.
