import ./episodes { Status }
import ./samples { episode }

test "shows go by name, and keep their episodes in order" {
  covered = [
    episode("coast", "x"),
    episode("Coast", "z"),
    episode("Attic", "w"),
    episode("Coast", "y"),
  ]
  expect group(covered)
      .map(show => "{show.name} {show.episodes.map(one => one.release.episode).join("")}")
    == ["Attic w", "Coast zy", "coast x"]
}

test "the median is the lower of two middle figures" {
  expect lower_median([4, 0, 3, 1]) == 1 and lower_median([10, 2, 9]) == 9
  expect lower_median([7]) == 7 and lower_median([]) is none
}

test "a show's audience has each listener once, and nothing of an episode that isn't complete" {
  unfinished = episode("Coast", "kelp", 1, ["di"], each(Status.incomplete, :running))
  expect Show { name: "Coast", episodes: [unfinished] }.audience() is none

  tides = episode("Coast", "tides", 5, ["ann", "bo"])
  reefs = episode("Coast", "reefs", 2, ["bo", "cy"])
  gulls = episode("Coast", "gulls", 3, ["bo"])
  expect Show { name: "Coast", episodes: [tides, unfinished, reefs, gulls] }.audience()
    == Audience { median_downloads: 3, listeners: Set.of(["ann", "bo", "cy"]), episode_count: 3 }
}
