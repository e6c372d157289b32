// Groups episodes into shows, and gives each show's typical audience.
import ./episodes { Episode }

// What a show's complete episodes come to.
pub data Audience { median_downloads: Int, listeners: Set<Text>, episode_count: Int }

pub data Show { name: Text, episodes: List<Episode> }

// The shows go by name, and their episodes stay in order.
pub fn group(take covered: List<Episode>) -> List<Show> {
  var shows = List<Show>()
  covered.sort_by(episode => episode.release.show[..])
  for episode in take covered {
    if edit shows.last() is some(show) and show.name == episode.release.show {
      show.episodes.push(episode)
    } else {
      shows.push(Show { name: episode.release.show, episodes: [episode] })
    }
  }

  shows
}

pub fn Show.audience(self) -> Audience? {
  var downloads = List<Int>(), listeners = Set<Text>()
  for episode in @episodes {
    if episode.status is not :complete { continue }
    downloads.push(episode.figures.downloads)
    listeners.add_all(episode.figures.listeners)
  }

  Audience {
    median_downloads: try lower_median(downloads),
    listeners,
    episode_count: downloads.size,
  }
}

fn lower_median(figures: [Int]) -> Int? {
  if figures.is_empty() { return none }
  figures.sorted()[(figures.size - 1) / 2]
}
