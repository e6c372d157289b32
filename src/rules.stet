// The network's rules file: its threshold, counting window, robots, editions, releases and outages.
import json { Json }
import extra/multi_search { Searcher }
import ./archives { HostName }
import ./hours { Hour }
import ./spans { Span, covered }

pub type Positive = Int where it >= 1
type Percent = Int where 1 <= it <= 100
type Name = Text where not it.is_blank(), "can't be blank"

type UrlPath = Text
  where it.starts_with("/") and not it.has('?'), "must start with / and have no query"

type Time = Text
  where Hour.of_time(it) is not none, "must be an RFC 3339 time such as 2026-12-01T05:30:00-05:00"

// How much of an edition's audio has to reach a listener.
pub type Threshold = seconds(Positive) | percent(Percent)

data EditionEntry { episode: Name, path: UrlPath, seconds: Positive, audio: List<Span> }
  where not audio.is_empty(), "must have some audio"

data ReleaseEntry { episode: Name, show: Name, published: Time }

// The hours in which a host was down, including both `from` and `to`.
data Outage { host: HostName, from: Hour, to: Hour }
  where from.number() <= to.number(), "can't end before it begins"

data RulesFile is Json {
  threshold: Threshold,
  window_hours: Positive = 24,
  robots: List<Name>,
  other_files: List<Name> = [],
  editions: List<EditionEntry>,
  releases: List<ReleaseEntry> = [],
  outages: List<Outage> = [],
} where not editions.is_empty(), "must list an edition"

// One file of an episode. What lies outside `audio` is its headers and artwork.
pub data Edition { episode: Text, audio: List<Span>, bytes_needed: Positive }

// `hour` is the one in which the episode was published.
pub data Release { episode: Text, show: Text, hour: Hour }

pub type Rules {
  pub readonly window_hours: Positive,
  pub readonly editions: List<Edition>,
  pub readonly releases: List<Release>,
  edition_by_path: Map<List<u8>, Size>,  // unescaped
  robots: Searcher,                      // in lower case
  other_files: List<List<u8>>,           // unescaped, and in lower case
  outages: List<Outage>,
}
  claim are_of_different_episodes(@releases)

spec fn are_of_different_episodes(releases: [Release]) -> Bool {
  every later in 0..releases.size, earlier in 0..later {
    releases[earlier].episode != releases[later].episode
  }
}

// Players differ in what they escape, and /caf%C3%A9, /caf%c3%a9 and /café are one file. A path
// with a % that begins no escape must have been unescaped already.
fn unescaped(path: Str) -> List<u8> { path.bytes.percent_decode() else copy path.bytes }

pub data RepeatedPath { path: Text }

pub RepeatedPath is Shown {
  fn text(self) -> LogLine { "two editions have the path {@path}" }
}

pub type BadRelease = repeated(episode: Text) | no_edition(episode: Text)

pub BadRelease is Shown {
  fn text(self) -> LogLine {
    match self {
      :repeated(episode) => "the episode {episode} is released twice"
      :no_edition(episode) => "the episode {episode} is released, but has no edition"
    }
  }
}

// Whether `needed` is the fewest bytes that meet the threshold, in audio of this size and length.
spec fn Threshold.comes_to(self, needed: Int, audio_bytes: Int, length: Int) -> Bool {
  match self {
    :seconds(seconds) if seconds >= length => needed == audio_bytes
    :seconds(seconds) => (needed - 1) * length < audio_bytes * seconds <= needed * length
    :percent(percent) => (needed - 1) * 100 < audio_bytes * percent <= needed * 100
  }
}

spec fn Edition.follows(self, entry: EditionEntry, threshold: Threshold) -> Bool {
  @episode == entry.episode
    and @audio == entry.audio
    and threshold.comes_to(@bytes_needed, covered(entry.audio), entry.seconds)
    and @bytes_needed <= covered(entry.audio)
}

spec fn RulesFile.repeats_a_path(self) -> Bool {
  any later in 0..@editions.size {
    any earlier in 0..later {
      unescaped(@editions[earlier].path) == unescaped(@editions[later].path)
    }
  }
}

spec fn RulesFile.has_bad_release(self) -> Bool {
  any at, release in @releases {
    (any earlier in 0..at { @releases[earlier].episode == release.episode })
      or every edition in @editions { edition.episode != release.episode }
  }
}

spec fn RulesFile.lists(self, releases: [Release]) -> Bool {
  releases.size == @releases.size and every at, entry in @releases {
    releases[at].episode == entry.episode
      and releases[at].show == entry.show
      and Hour.of_time(entry.published) == releases[at].hour
  }
}

pub fn parse(source: [u8]) -> Rules {
  // Each edition has its own entry's episode and audio, and needs the threshold's share of that.
  claim if succeeds and json.decode_strict<RulesFile>(source) returns written {
    result.editions.size == written.editions.size and every at, entry in written.editions {
      result.editions[at].follows(entry, written.threshold)
    }
  }

  // A path leads to the edition that the file gives it to, however either is escaped, and any other
  // path leads to none.
  claim if succeeds and json.decode_strict<RulesFile>(source) returns written {
    every path: Text, at: Size {
      (result.find_edition(path) == at)
        == (at < written.editions.size and unescaped(written.editions[at].path) == unescaped(path))
    }
  }

  // The window, the releases and the robots are the file's.
  claim if succeeds and json.decode_strict<RulesFile>(source) returns written {
    result.window_hours == written.window_hours
      and written.lists(result.releases)
      and every agent: Text {
        result.is_robot(agent)
          == any robot in written.robots { agent.lower_ascii().contains(robot.lower_ascii()) }
      }
  }

  // A host is down in just the hours that the file gives for that host.
  claim if succeeds and json.decode_strict<RulesFile>(source) returns written {
    every host: HostName, hour: Hour {
      result.is_down(host, hour) == any outage in written.outages {
        outage.host == host and outage.from.number() <= hour.number() <= outage.to.number()
      }
    }
  }

  // A file that has the right form is refused only if it repeats a path, or releases an episode
  // twice or with no edition.
  claim if json.decode_strict<RulesFile>(source) fails _ { fails }
  claim if json.decode_strict<RulesFile>(source) returns written {
    fails == (written.repeats_a_path() or written.has_bad_release())
  }

  file = json.decode_strict<RulesFile>(source)
  var editions = List<Edition>(), edition_by_path = Map<List<u8>, Size>()
  for at, entry in file.editions {
    invariant every known, earlier in edition_by_path {
      earlier < at and unescaped(file.editions[earlier].path) == known
    }

    // The prover can find this, but only by a long search.
    invariant every earlier in 0..at {
      edition_by_path.get(unescaped(file.editions[earlier].path)) == earlier
    }

    path = unescaped(entry.path)
    if edition_by_path.has(path) { fail RepeatedPath { path: entry.path } }
    edition_by_path[path] = editions.size
    bytes_needed = file.threshold.bytes_needed(spans.distinct_bytes(entry.audio), entry.seconds)
    editions.push(Edition { episode: entry.episode, audio: entry.audio, bytes_needed })
  }

  Rules {
    window_hours: file.window_hours,
    editions,
    releases: file.checked_releases(),
    edition_by_path,
    robots: searcher_for(file.robots.map(robot => robot.lower_ascii())),
    other_files: file.other_files.map(ending => unescaped(ending).lower_ascii()),
    outages: file.outages,
  }
}

// A published list has hundreds of robots, so an agent is searched for all of them in one pass.
fn searcher_for(names: [Text]) -> Searcher {
  multi_search.compile(names.map(name => name.bytes), :first, ignore_case: false)
    else panic("no name is empty, and their tables fit in 4 GB")
}

fn RulesFile.checked_releases(self) -> List<Release> {
  claim fails == @has_bad_release()
  claim if succeeds { @lists(result) and are_of_different_episodes(result) }

  with_edition = Set.of(@editions.map(edition => edition.episode))
  var releases = List<Release>(), released = Set<Text>()
  for entry in @releases {
    if not with_edition.has(entry.episode) { fail BadRelease.no_edition(entry.episode) }
    if not released.add(entry.episode) { fail BadRelease.repeated(entry.episode) }
    hour = Hour.of_time(entry.published) else panic("a Time has an hour")
    releases.push(Release { episode: entry.episode, show: entry.show, hour })
  }

  releases
}

// Returns the fewest bytes that meet the threshold, in an edition that plays for `length` seconds.
fn Threshold.bytes_needed(self, audio_bytes: Size, length: Positive) -> Int {
  claim @comes_to(result, audio_bytes, length)

  // Nothing is never enough, and the whole episode always is.
  claim if audio_bytes > 0 { 0 < result <= audio_bytes }

  (part, whole) = match self {
    :seconds(seconds) => (min(seconds, length), length)
    :percent(percent) => (percent, 100)
  }

  audio_bytes.mul_div(part, whole, :ceiling) else panic("a share is no larger than the whole")
}

pub fn Rules.episodes(self) -> List<Text> {
  Set.of(@editions.map(edition => edition.episode)).keys().sorted()
}

// Returns the position in `editions` of the one that's served at this path.
pub fn Rules.find_edition(self, path: Str) -> Size? { @edition_by_path.get(unescaped(path)) }

pub fn Rules.is_robot(self, user_agent: Str) -> Bool { @robots.has_match(user_agent.lower_ascii()) }

// Whether the path is known not to be an episode, as with a cover or a feed.
pub fn Rules.is_other_file(self, path: Str) -> Bool {
  lower = unescaped(path).lower_ascii()
  @other_files.any(ending => lower.ends_with(ending))
}

pub fn Rules.is_down(self, host: HostName, hour: Hour) -> Bool {
  @outages.any(outage => outage.host == host and outage.from <= hour <= outage.to)
}
