// Groups episodes into shows, and gives each show's typical audience.
import ./episodes { Episode }

// What a show's complete episodes come to.
pub data Audience { median_downloads: Int, listeners: Set<Text>, episode_count: Int }

pub data Show { name: Text, episodes: List<Episode> }

// The shows go by name, and their episodes stay in order.
pub fn group(take covered: List<Episode>) -> List<Show> {
  var shows = List<Show>()
  covered.sort_by(episode => episode.release.show[..])
  for episode in take covered {
    if edit shows.last() is some(show) and show.name == episode.release.show {
      show.episodes.push(episode)
    } else {
      shows.push(Show { name: episode.release.show, episodes: [episode] })
    }
  }

  shows
}

pub fn Show.audience(self) -> Audience? {
  spec complete = @episodes.filter(episode => episode.status is :complete)
  claim (result is none) == complete.is_empty()
  claim if result is some(audience) {
    audience.episode_count == complete.size
      and is_lower_median(
        audience.median_downloads,
        complete.map(episode => episode.figures.downloads),
      )
      and every listener: Text {
        audience.listeners.has(listener)
          == any episode in complete { episode.figures.listeners.has(listener) }
      }
  }

  var downloads = List<Int>(), listeners = Set<Text>()
  for at, episode in @episodes {
    spec used = @episodes[..at].filter(earlier => earlier.status is :complete)

    invariant downloads == used.map(earlier => earlier.figures.downloads)
    invariant every listener: Text {
      listeners.has(listener) == any earlier in used { earlier.figures.listeners.has(listener) }
    }

    if episode.status is not :complete { continue }
    downloads.push(episode.figures.downloads)
    listeners.add_all(episode.figures.listeners)
  }

  Audience {
    median_downloads: try lower_median(downloads),
    listeners,
    episode_count: downloads.size,
  }
}

// Fewer than half of the figures are below it, and at least half are no larger.
spec fn is_lower_median(median: Int, figures: [Int]) -> Bool {
  2 * figures.count(figure => figure < median)
    < figures.size
    <= 2 * figures.count(figure => figure <= median)
}

fn lower_median(figures: [Int]) -> Int? {
  claim if result is some(median) { is_lower_median(median, figures) } else { figures.is_empty() }

  if figures.is_empty() { return none }
  figures.sorted()[(figures.size - 1) / 2]
}
