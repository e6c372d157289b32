// Rules files for the tests, which name just the fields that matter to them. These types are apart
// from the program's own, so that they pin the file's form and can hold values that it refuses.
import json { Json }
import ./rules { Rules }

// A field that's none is left out of the file.
pub data SampleRules {
  threshold: SampleThreshold = :seconds(60),
  window_hours: Int = 24,
  robots: List<Text> = ["ExampleBot"],
  other_files: List<Text> = [".jpg"],
  editions: List<SampleEdition> = small_editions,
  releases: List<SampleRelease>? = none,
  outages: List<SampleOutage>? = none,
}

SampleRules is Json

pub type SampleThreshold = seconds(Int) | percent(Int)
pub data SampleEdition { episode: Text, path: Text, seconds: Int, audio: List<SampleSpan> }
pub data SampleSpan { start: Int, end: Int }
pub data SampleRelease { episode: Text, show: Text, published: Text }
pub data SampleOutage { host: Text, from: Text, to: Text }

pub fn SampleRules.written(self) -> Text { json.encode(self) }

pub fn SampleRules.parsed(self) -> Rules { rules.parse(@written()) }

pub fn network() -> Rules { SampleRules {}.parsed() }

// Each has 100 bytes of audio, of which 60 are needed. The first has 10 bytes of headers, and 50 of
// artwork in its middle.
const small_editions: List<SampleEdition> = [
  edition("tides", "/tides.mp3", 100, [(10, 50), (100, 160)]),
  edition("tides", "/tides-2.mp3", 100, [(0, 100)]),
  edition("bees", "/bees.mp3", 100, [(0, 100)]),
]

// Each needs 6,000 bytes of its audio, which begins at 1,000. The file "x-low" is of the episode x.
pub fn ten_minute_editions(files: [Str]) -> List<SampleEdition> {
  files.map(file => edition(file.trim_suffix("-low"), "/{file}.mp3", 600, [(1000, 61_000)]))
}

pub fn edition(episode: Str, path: Str, seconds: Int, audio: [(Int, Int)]) -> SampleEdition {
  spans = audio.map(((start, end)) => SampleSpan { start, end })
  SampleEdition { episode, path, seconds, audio: spans }
}

pub fn release(episode: Str, show: Str, published: Str) -> SampleRelease {
  SampleRelease { episode, show, published }
}

pub fn outage(host: Str, from: Str, to: Str) -> SampleOutage { SampleOutage { host, from, to } }
