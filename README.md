# podcount

podcount tells a podcast network how often its episodes were really downloaded. Players fetch an
episode in scraps, so counting requests overstates the audience. podcount collects the hourly
request logs of two download hosts, pieces the scraps together, and counts a download only when
enough of an episode's audio has reached one listener. It marks any figure whose logs are missing.

## Try it
Run these commands from the top of the project. They build the program as tmp/main, serve the two
sample hosts in example/ for ten seconds, and fetch their logs into the folder data/.

    stet build
    timeout 10 python3 -m http.server 8000 --bind 127.0.0.1 --directory example & sleep 1
    export HOST_A_URL=http://127.0.0.1:8000/a HOST_B_URL=http://127.0.0.1:8000/b
    tmp/main sync --store data

Now count a day's downloads, under the sample rules:

    tmp/main report --store data --rules example/rules.json --from 2026-12-01

The six requests in those logs come to one download. The day is incomplete, because the sample hosts
have logs for only its first hour.

    2026-12-01  1 download  INCOMPLETE
      tides: 1
      ! host a, 2026-12-01T01 to 2026-12-01T23: no log was listed
      ! host b, 2026-12-01T01 to 2026-12-01T23: no log was listed

You can also count the first 30 days of each episode that was released on that day:

    tmp/main episodes --store data --rules example/rules.json --from 2026-12-01

The show Coast has one such episode. It's still running, because the logs end before its 30 days do.

    Coast  no complete episode
      tides  2026-12-01T00  1 download, 1 listener  RUNNING

## The commands
Every command needs `--store DIR`, which names the *store*: the folder that keeps the logs. Only
`sync` calls the hosts. `report` and `episodes` count afresh from the store, so they're as current
as the last sync, and a change to the rules applies to past days too. Days and hours are in UTC.

| Option | Commands | Meaning |
|-|-|-|
| `--rules FILE` | `report`, `episodes` | The network's rules. This is required |
| `--from DATE` | `report`, `episodes` | The first day. This is required |
| `--to DATE` | `report`, `episodes` | The last day, if there's more than one |
| `--csv` | `report`, `episodes` | Print CSV, and put the remarks on standard error |
| `--days N` | `episodes` | How many days to count from each release |
| `--recheck` | `sync` | Check every stored log, and fetch the missing or damaged ones again |
| `--moved HOST` | `sync` | Accept a new URL for host `a` or `b`. It can be given for both |
| `--log-timeout SECONDS` | `sync` | How long each log's download may take |

The exit code is 1 if something couldn't be fetched, a day is incomplete, or an episode is
incomplete or running. It's 2 for a mistake in the options, settings or rules, and 3 if the store or
the output failed.

### report
`report` gives each day's downloads, in total and by episode, and then any remarks. A `!` remark
says why the day is incomplete: a log is missing, is damaged or has unreadable lines. Such a log
marks its own day, and any later day that its counting window reaches. A `?` remark tells of
requests that were left out because they had no listener token, or a path that the rules don't know.
The CSV has the columns `date,episode,downloads,status`.

### episodes
`episodes` covers the episodes that were released on the given days, according to the rules'
`releases`, and lists them under their shows.

- An episode's period is N × 24 hours, beginning with the UTC hour in which it was published. N is
  from 1 to 3650, and 30 by default. Its downloads are those that reached the threshold in the
  period, helped by any bytes from earlier in the window. Its listeners are their different tokens.
- Its hours run from the start of the window in which the period begins, to the period's end. It's
  incomplete if a log of one of them is missing, damaged or has an unreadable line, as far as the
  newest hour that's on record for either host. Otherwise it's running if its hours go past that
  one, or the store has none. Either way it shows its figures so far.
- A show's line uses just its complete episodes. It has the median of their downloads, which is the
  lower of two middle figures, and the different listeners across them, as in
  `Coast  median 3, 2 listeners, from 1 of 2 episodes`.
- The CSV has the columns `show,episode,released,downloads,listeners,status`. Each remark on
  standard error comes after its episode's name.

### sync
`sync` fetches the logs that are new, late or replaced. The variables HOST_A_URL and HOST_B_URL name
the hosts, and HOST_A_TOKEN and HOST_B_TOKEN are their bearer tokens, if they need any. A log whose
hour isn't over is left for a later sync.

**If a host moves.** The store remembers each host's URL from the first sync that lists that host,
which for an older store is its next. If a URL then differs by more than its spelling, sync calls
neither host, changes nothing and exits with 2. `--moved a` or `--moved b` accepts a host's new URL,
which replaces the old one once its listing arrives. Its stored logs carry on as usual. A URL that's
remembered for the other host is refused even then. An older store may need `--moved` once for a URL
whose query has escaped bytes that aren't UTF-8.

**If a host is slow.** `--log-timeout` limits each log's whole download, retries included. It's a
whole number of seconds, at least 1, and 600 by default. A log that runs over has timed out, as has
one whose host falls silent for 30 s on each of four tries. Sync names it and exits with 1, and its
day is incomplete. After three in a row, the rest of that host's logs are left for the next sync.

## The rules file
The rules say what the network counts as a download, and which files are its episodes. An *edition*
is one file of an episode, such as a version at a lower bit rate. example/rules.json is a sample.

| Field | Meaning |
|-|-|
| `threshold` | `{"seconds": N}` or `{"percent": N}` of an edition's audio. Seconds go by its average bit rate, and a shorter episode is needed whole |
| `window_hours` | The length of a counting window, in which a listener counts at most once for an episode. Windows run end to end from Monday, 1970-01-05, so the default, 24, is a UTC day, and 168 is a week from Monday |
| `robots` | A request is a robot's if its user agent contains one of these, in either ASCII case |
| `other_files` | Optional endings of paths that aren't episodes, such as covers, and need no remark |
| `editions` | Each file's `episode`, `path`, length in `seconds`, and `audio`: the bytes from each `start` up to but not including its `end`. The rest is headers and artwork |
| `releases` | Optional. Each has an `episode`, its `show`, and when it was `published` (RFC 3339). The episode needs an edition, and can be released only once |
| `outages` | Optional. Each has a `host`, `a` or `b`, and the UTC hours `from` and `to` in which it was down, including both |

### Outages
A host that's down writes no logs, and nor did one before you signed with it. Write those hours in
the rules, as the `!` remarks give them:

    "outages": [{"host": "b", "from": "2026-10-01T03", "to": "2026-10-01T07"}]

- If that host listed no log for one of those hours, it doesn't count as missing. It gets no remark,
  and makes no day or episode incomplete. Missing hours on either side are still remarked on.
- A log that the host did list is treated as usual. Its downloads count, and it's marked if it
  hasn't been fetched, is damaged or has an unreadable line.
- Outages may come in any order, overlap and be years long, but can't end before they begin.
- They change neither `sync` nor the store's newest hour, so an episode whose hours go past that is
  still running.

## Replaced logs
When a host lists a new checksum for an hour, the earlier version stops counting, even if the new
one can't be fetched. Sync says so on standard error, which doesn't change its exit code:

    podcount: host a: replacing 2026-12-01T00, whose checksum was 441da5c0…

A wrong token, a move or a stale listing can replace a good log in this way, and sync can't tell
that from a true replacement. So it never deletes a log that it has fetched. Every version stays in
the store, as `HOST/HOUR.CHECKSUM.jsonl`, and `HOST/index.json` says which one counts.

Say that December 1 had 4 downloads in the store data/, until a test account's token replaced a's
log for 00:00, which held three of them. To bring the day back to 4:

1. Put the token or the URL right, or wait for a fresh listing, and sync again. Going back to an
   earlier URL needs `--moved a`. This restores each hour that the host still lists. For one that it
   has expired, go on.
2. Take the good version's checksum from the message of the sync that replaced it. If that's lost,
   `ls -l data/a/2026-12-01T00.*.jsonl` shows the hour's versions, and when each was fetched.
3. While no sync is running, make a backup of `data/a/index.json`. Then find `"2026-12-01T00":"…"` in
   the index, and put the good checksum, all 64 digits, in place of the one that's there.
4. Run `report`, which shows 4 again. Later syncs leave that hour alone unless the host lists it.

The mistaken sync may also have added hours that the store didn't have, and it doesn't name those.
If the real host doesn't list one, take its entry out of the index, so that it shows as missing.

## What a host serves
- `GET /logs.json` gives `{"logs": [{"hour": "2026-12-01T00", "sha256": "…"}]}`, oldest first, with
  checksums in lower-case hex. If it adds `"more": true`, the next page is `/logs.json?after=HOUR`.
  A new checksum means that the log was replaced. An hour with no requests needs an empty log.
- `GET /logs/2026-12-01T00.jsonl` gives a line of JSON for each request, with `time` (RFC 3339),
  `listener`, `agent`, `method`, `path`, `status`, and the `bytes` that were really sent. A 206
  needs the `offset` at which it began. If `bytes` includes HTTP headers, `header_bytes` says how
  many, and null means 0.
- A request belongs to its log's hour, for its day, its window and its remarks. Its `time` may be
  from 6 hours before that hour begins, up to but not including 5 minutes after it ends. Otherwise
  the line is unreadable.
- A line that's a JSON object is skipped without remark, whatever else it holds, if its `status` is
  a whole number other than 200 and 206, its `method` is a string other than `GET`, or its `agent`
  is a known robot's. Any other malformed line is unreadable, and marks its day.
- Bytes that aren't UTF-8 inside a string are read as U+FFFD, as is an escaped half of a surrogate
  pair, such as `\udce8`. But in `listener`, either makes the line unreadable.
- Logs aren't compressed.

## What's proved and what's tested
Each part says what's proved, and then where the proof stops. What lies beyond that is only tested,
and so is all printing, including the hours and reasons that the remarks give. No proof says that a
command finishes, or doesn't fail. src/ledger.stet states the rules of counting, and
src/periods.stet which downloads are a period's.

**Reading the logs.** The store's index has the logs that syncs have seen listed, so after a failed
listing a host may have more. A log is left unread only if it isn't in the index, has no file or
fails its checksum. It's then *lacking*, unless it's excused. A log with an unreadable line is
lacking too. A log is *excused* exactly when it isn't in the index and the rules have its own host
down in its own hour. *Only tested:* computing the checksum, splitting a log into lines, and that
every line that isn't blank gets judged.

**A day's figures.** A day's figure for an episode is exactly the number of downloads that the lines
read had earned on that day. One is earned when enough different bytes of one edition's audio have
reached one listener in one window of the clock, from whichever hosts. No listener has two of an
episode in a window, on one day or on two. A report looks for both hosts' logs for each of the day's
hours, from the start of its first window.

**Marking a day.** A day is incomplete exactly when a log of one of its hours is lacking. A report
exits with 0 only if all of its days are complete.

**An episode's figures.** The episodes that are counted are those released on the dates asked for.
Each one's downloads are exactly those that the lines read had earned by the end of its period and
not by its start, under the same rule as a day's. Its listeners are just the tokens behind those,
each once. Both hosts' logs are looked for in each of its hours, up to the store's newest hour.
*Only tested:* that an episode from midnight has the sum of its daily figures, and that 500 episodes
take at most twice as long as a report.

**An episode's status.** It's incomplete exactly when one of those logs is lacking. Otherwise it's
running exactly when its hours go past the newest. If it's complete, both hosts' logs were opened or
excused for all of its hours. The command exits with 0 only if every episode is complete, and it
calls nobody and saves nothing.

**A show's line.** Its median and its listeners come from all of its complete episodes, and from no
other. The median is the lower one, and no listener counts twice. *Only tested:* putting each
episode into its show, once and in order.

**A log's line.** A well-formed line is credited exactly when its time is one that its log may hold,
and it's a GET that got 200 or 206, with a body, for an edition's path, with a listener token, and
not from a robot. It's credited to that listener and edition, with its body's bytes from its offset,
or from 0 for a 200. A 206 with no offset, or bytes that end beyond any file, make such a line
unreadable. A line that's found to be malformed, or whose time is too far off, is never credited:
it's either skipped or unreadable. *Only tested:* which lines are malformed, which of those are
skipped, telling covers from unknown paths, and reading a line's fields, including bytes that aren't
UTF-8 and halves of surrogate pairs, and so that different tokens are never read as one.

**The rules.** Each edition has the episode, path and audio of its entry in the rules file. It needs
the fewest bytes that meet the threshold for that audio and length: at least one, and at most all.
The robots, the releases and the window's length are the file's, and windows run end to end from
1970-01-05. A repeated path is refused, as is an episode that's released twice or has no edition.
A host is down in just the hours that the file gives for that host, including both ends. *Only
tested:* the file's field names and defaults, undoing a path's percent escapes, finding a release's
hour from its time, reading an outage's hours, which other values are refused, and that counting
with 1,000 robots takes at most twice as long as with one.

**Replaced logs.** Sync records each listed log whose hour is over, and no other, before it fetches
any. That takes the hour's earlier version out of the index, and sync warns of each such version
first. Counting opens only the version that the index has, and a report saves nothing. Sync can save
whole files and clear away unfinished ones, and has no other way to remove or change a file. *Only
tested:* that no save overwrites a good log, that the clock is read before a host is asked, how the
store's files are named, and that a report reads the index that sync saved.

**A host's URL.** Sync records or fetches a host's logs only after it has had that host's whole
listing and saved the URL that it came from. It saves one only if the store had none for that host,
or the same one, or `--moved` names the host. *Only tested:* turning a URL into the checksum that
stands for it, saving that and reading it back, refusing the other host's URL, accepting a good one,
and that a refusal stops both hosts.

**Syncing.** If a host's sync gets to its end with no problem, it has found or downloaded the listed
log of every hour that it recorded. *Only tested:* looking for the local copy, rechecking it, and
turning problems into messages and an exit code.

**Not proved at all** are telling the two hosts apart, paging, downloading and saving a log,
retrying, time limits and locking. They're tested against fake hosts, with network faults, a failing
disk, crashes, power cuts and two runs at once. The figures, the marks and the printed report are
also compared with slow models, on generated input.

**Checked on every run:** each log's checksum, when it's fetched and again before it's counted.
