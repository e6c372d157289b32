# podcount

podcount tells a podcast network how often its episodes were really downloaded. Players fetch an
episode in scraps, so counting requests overstates the audience. podcount collects the hourly
request logs of two download hosts, pieces the scraps together, and counts a download only when
enough of an episode's audio has reached one listener. It marks any figure whose logs are missing.

## Try it
Run these commands from the top of the project. They build the program as tmp/main, serve the two
sample hosts in example/ for ten seconds, and fetch their logs into the folder data/.

    stet build
    timeout 10 python3 -m http.server 8000 --bind 127.0.0.1 --directory example & sleep 1
    export HOST_A_URL=http://127.0.0.1:8000/a HOST_B_URL=http://127.0.0.1:8000/b
    tmp/main sync --store data

Now count a day's downloads, under the sample rules:

    tmp/main report --store data --rules example/rules.json --from 2026-12-01

The six requests in those logs come to one download. The day is incomplete, because the sample hosts
have logs for only its first hour.

    2026-12-01  1 download  INCOMPLETE
      tides: 1
      ! host a, 2026-12-01T01 to 2026-12-01T23: no log was listed
      ! host b, 2026-12-01T01 to 2026-12-01T23: no log was listed

You can also count the first 30 days of each episode that was released on that day:

    tmp/main episodes --store data --rules example/rules.json --from 2026-12-01

The show Coast has one such episode. It's still running, because the logs end before its 30 days do.

    Coast  no complete episode
      tides  2026-12-01T00  1 download, 1 listener  RUNNING

## The commands
Every command needs `--store DIR`, which names the *store*: the folder that keeps the logs. Only
`sync` calls the hosts. `report` and `episodes` count afresh from the store, so they're as current
as the last sync, and a change to the rules applies to past days too. Days and hours are in UTC.

| Option | Commands | Meaning |
|-|-|-|
| `--rules FILE` | `report`, `episodes` | The network's rules. This is required |
| `--from DATE` | `report`, `episodes` | The first day. This is required |
| `--to DATE` | `report`, `episodes` | The last day, if there's more than one |
| `--csv` | `report`, `episodes` | Print CSV, and put the remarks on standard error |
| `--days N` | `episodes` | How many days to count from each release |
| `--recheck` | `sync` | Check every stored log, and fetch the missing or damaged ones again |
| `--moved HOST` | `sync` | Accept a new URL for host `a` or `b`. It can be given for both |
| `--log-timeout SECONDS` | `sync` | How long each log's download may take |

The exit code is 1 if something couldn't be fetched, a day is incomplete, or an episode is
incomplete or running. It's 2 for a mistake in the options, settings or rules, and 3 if the store or
the output failed.

### report
`report` gives each day's downloads, in total and by episode, and then any remarks. A `!` remark
says why the day is incomplete: a log is missing, is damaged or has unreadable lines. Such a log
marks its own day, and any later day that its counting window reaches. A `?` remark tells of
requests that were left out because they had no listener token, or a path that the rules don't know.
The CSV has the columns `date,episode,downloads,status`.

### episodes
`episodes` covers the episodes that were released on the given days, according to the rules'
`releases`, and lists them under their shows.

- An episode's period is N × 24 hours, beginning with the UTC hour in which it was published. N is
  from 1 to 3650, and 30 by default. Its downloads are those that reached the threshold in the
  period, helped by any bytes from earlier in the window. Its listeners are their different tokens.
- Its hours run from the start of the window in which the period begins, to the period's end. It's
  incomplete if a log of one of them is missing, damaged or has an unreadable line, as far as the
  newest hour that's on record for either host. Otherwise it's running if its hours go past that
  one, or the store has none. Either way it shows its figures so far.
- A show's line uses just its complete episodes. It has the median of their downloads, which is the
  lower of two middle figures, and the different listeners across them, as in
  `Coast  median 3, 2 listeners, from 1 of 2 episodes`.
- The CSV has the columns `show,episode,released,downloads,listeners,status`. Each remark on
  standard error comes after its episode's name.

### sync
`sync` fetches the logs that are new, late or replaced. The variables HOST_A_URL and HOST_B_URL name
the hosts, and HOST_A_TOKEN and HOST_B_TOKEN are their bearer tokens, if they need any. A log whose
hour isn't over is left for a later sync.

**If a host moves.** The store remembers each host's URL from the first sync that lists that host,
which for an older store is its next. If a URL then differs by more than its spelling, sync calls
neither host, changes nothing and exits with 2. `--moved a` or `--moved b` accepts a host's new URL,
which replaces the old one once its listing arrives. Its stored logs carry on as usual. A URL that's
remembered for the other host is refused even then. An older store may need `--moved` once for a URL
whose query has escaped bytes that aren't UTF-8.

**If a host is slow.** `--log-timeout` limits each log's whole download, retries included. It's a
whole number of seconds, at least 1, and 600 by default. A log that runs over has timed out, as has
one whose host falls silent for 30 s on each of four tries. Sync names it and exits with 1, and its
day is incomplete. After three in a row, the rest of that host's logs are left for the next sync.

## The rules file
The rules say what the network counts as a download, and which files are its episodes. An *edition*
is one file of an episode, such as a version at a lower bit rate. example/rules.json is a sample.

| Field | Meaning |
|-|-|
| `threshold` | `{"seconds": N}` or `{"percent": N}` of an edition's audio. Seconds go by its average bit rate, and a shorter episode is needed whole |
| `window_hours` | The length of a counting window, in which a listener counts at most once for an episode. Windows run end to end from Monday, 1970-01-05, so the default, 24, is a UTC day, and 168 is a week from Monday |
| `robots` | A request is a robot's if its user agent contains one of these, in either ASCII case |
| `other_files` | Optional endings of paths that aren't episodes, such as covers, and need no remark |
| `editions` | Each file's `episode`, `path`, length in `seconds`, and `audio`: the bytes from each `start` up to but not including its `end`. The rest is headers and artwork |
| `releases` | Optional. Each has an `episode`, its `show`, and when it was `published` (RFC 3339). The episode needs an edition, and can be released only once |
| `outages` | Optional. Each has a `host`, `a` or `b`, and the UTC hours `from` and `to` in which it was down, including both |

### Outages
A host that's down writes no logs, and nor did one before you signed with it. Write those hours in
the rules, as the `!` remarks give them:

    "outages": [{"host": "b", "from": "2026-10-01T03", "to": "2026-10-01T07"}]

- If that host listed no log for one of those hours, it doesn't count as missing. It gets no remark,
  and makes no day or episode incomplete. Missing hours on either side are still remarked on.
- A log that the host did list is treated as usual. Its downloads count, and it's marked if it
  hasn't been fetched, is damaged or has an unreadable line.
- Outages may come in any order, overlap and be years long, but can't end before they begin.
- They change neither `sync` nor the store's newest hour, so an episode whose hours go past that is
  still running.

## Replaced logs
When a host lists a new checksum for an hour, the earlier version stops counting, even if the new
one can't be fetched. Sync says so on standard error, which doesn't change its exit code:

    podcount: host a: replacing 2026-12-01T00, whose checksum was 441da5c0…

A wrong token, a move or a stale listing can replace a good log in this way, and sync can't tell
that from a true replacement. So it never deletes a log that it has fetched. Every version stays in
the store, as `HOST/HOUR.CHECKSUM.jsonl`, and `HOST/index.json` says which one counts.

Say that December 1 had 4 downloads in the store data/, until a test account's token replaced a's
log for 00:00, which held three of them. To bring the day back to 4:

1. Put the token or the URL right, or wait for a fresh listing, and sync again. Going back to an
   earlier URL needs `--moved a`. This restores each hour that the host still lists. For one that it
   has expired, go on.
2. Take the good version's checksum from the message of the sync that replaced it. If that's lost,
   `ls -l data/a/2026-12-01T00.*.jsonl` shows the hour's versions, and when each was fetched.
3. While no sync is running, make a backup of `data/a/index.json`. Then find `"2026-12-01T00":"…"`
   in the index, and put the good checksum, all 64 digits, in place of the one that's there.
4. Run `report`, which shows 4 again. Later syncs leave that hour alone unless the host lists it.

The mistaken sync may also have added hours that the store didn't have, and it doesn't name those.
If the real host doesn't list one, take its entry out of the index, so that it shows as missing.

## What a host serves
- `GET /logs.json` gives `{"logs": [{"hour": "2026-12-01T00", "sha256": "…"}]}`, oldest first, with
  checksums in lower-case hex. If it adds `"more": true`, the next page is `/logs.json?after=HOUR`.
  A new checksum means that the log was replaced. An hour with no requests needs an empty log.
- `GET /logs/2026-12-01T00.jsonl` gives a line of JSON for each request, with `time` (RFC 3339),
  `listener`, `agent`, `method`, `path`, `status`, and the `bytes` that were really sent. A 206
  needs the `offset` at which it began. If `bytes` includes HTTP headers, `header_bytes` says how
  many, and null means 0.
- A request belongs to its log's hour, for its day, its window and its remarks. Its `time` may be
  from 6 hours before that hour begins, up to but not including 5 minutes after it ends. Otherwise
  the line is unreadable.
- A line that's a JSON object is skipped without remark, whatever else it holds, if its `status` is
  a whole number other than 200 and 206, its `method` is a string other than `GET`, or its `agent`
  is a known robot's. Any other malformed line is unreadable, and marks its day.
- Bytes that aren't UTF-8 inside a string are read as U+FFFD, as is an escaped half of a surrogate
  pair, such as `\udce8`. But in `listener`, either makes the line unreadable.
- Logs aren't compressed.

## Known limits
- A listen that crosses the end of a window is judged as two, so it may count twice, or not at all.
- A window of months makes `report` slow.
- `episodes` has no `?` remarks, so an episode with a wrong path shows 0 downloads, and is complete.
- A `?` remark names only the commonest unknown path.
- A robot's name matches anywhere in an agent, so `bot` also matches a CUBOT phone.
- A failed listing marks no day. Only sync's message and exit code tell of it.
- An outage that's written too long hides logs that were never listed.
- New URLs that are swapped under `--moved` are accepted, and two names for one host aren't noticed.
- No command mends a damaged index.
- A log that leaves its host's listing before it's fetched needs `--recheck`.
- A host's sync fails if its listing is out of order or has `"more": null`, or if it redirects to
  another origin.
- Sync gives up on a host only for timeouts. After any other error, it goes on to the next log.
- Nothing limits a download's size, or how long a command waits for the store.

## What's proved and what's tested
Stet's compiler proves rules about the code, for every input. In short, it proves that the figures
are right for the requests that were read, and that a day or an episode is marked if one of its logs
is lacking. Talking to the hosts, decoding what they send and all printing are only tested. No proof
says that a command finishes, or that it doesn't fail.

### The figures
It's proved that:
- A download is earned exactly when enough different bytes of one edition's audio have reached one
  listener in one window, from whichever hosts. No listener earns two of an episode in a window.
- A day's figure is the number of downloads that were earned on that day.
- `episodes` covers just the episodes that were released on the given days. Each has the downloads
  that were earned in its period, and each of their listeners once.
- A show's median and listeners come from all of its complete episodes, and from no other. The
  median is the lower one, and no listener counts twice.

It's only tested that each episode is listed once and in order under its show, and that an episode
released at midnight has the sum of its daily figures.

### Missing logs
A log is *lacking* if the store has no record of it, has no file for it, or has one that fails its
checksum or has an unreadable line. A log that isn't on record is excused if the rules have its host
down in that hour. The record has only what syncs have seen listed. It's proved that:
- Both hosts' logs are looked for in every hour that could change a figure. For an episode, that
  stops at the store's newest hour.
- A day or an episode is incomplete exactly when one of those logs is lacking. Otherwise an episode
  is running exactly when its hours go past the newest.
- `report` and `episodes` exit with 0 only if all that they cover is complete. They call nobody and
  save nothing.

Each log's checksum is checked when it's fetched, and again on every run that counts it. Computing
that checksum is only tested, as are the hours and reasons that the remarks give.

### A log's lines
It's proved that:
- A well-formed line is credited only if it's a GET that got 200 or 206 with a body, it has an
  edition's path, a listener token and a time that its log may hold, and it isn't from a robot.
- Every such line is credited to that listener and edition, with just the bytes of its body. The
  exceptions are a 206 with no offset, and bytes that end beyond any file, which are unreadable.
- A line that's found to be malformed, or whose time is too far off, is skipped or unreadable.

Splitting a log into lines, judging each one and reading its fields are only tested. That includes
which lines are malformed, which of those are skipped, telling covers from unknown paths, and that
different tokens are never read as one.

### The rules
It's proved that:
- The editions, robots, releases, outages and window are those that the file gives.
- An edition needs the fewest bytes of audio that meet the threshold: at least one, and at most all.
- A repeated path is refused, as is an episode that's released twice or has no edition.

The file's field names and defaults are only tested, as are reading its paths, times and hours, and
which other values are refused.

### Syncing
It's proved that:
- Sync records or fetches a host's logs only after it has had the whole listing and remembered the
  URL that it came from. It remembers a different URL only if `--moved` names that host.
- It records each listed log whose hour is over, and no other, before it fetches any.
- It names a log before it replaces it, and counting opens only the version that's on record.
- It can save whole files and clear away unfinished ones, and can't otherwise change or remove one.
- If it ends with no problem, it has found or downloaded the log of every hour that it recorded.

The rest of syncing is only tested. That includes paging, downloads, retries, time limits, rechecks,
locking and exit codes. It also includes telling URLs apart, refusing the other host's, that what
sync saves is what's read back, and that no save overwrites a good log.

### The tests
`stet prove --thorough` checks the proofs, and `stet test --thorough --scripts` runs the tests.
- src/ledger.stet and src/periods.stet state the rules of counting that the proofs use.
- The .tests files in src/ test each module, and compare the figures, the marks and the printed
  report with slow models, on generated input.
- Those in src/end_to_end/ run whole commands against fake hosts, with network faults, a failing
  disk, crashes, power cuts and two runs at once.
- The scripts in test/ run the built program on large inputs. They check that 500 episodes take at
  most twice as long as a report, and 1,000 robots at most twice as long as one.
