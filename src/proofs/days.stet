// What the helpers of `count` claim, and its loops keep true.
part of days

spec fn has_only_read(from: Int, until: Int) -> Bool {
  (every Archive.open_log(_, hour) failed _ { from <= hour.number() < until })
    and (every requests.read_line(_, hour, _) returned _ { from <= hour.number() < until })
}

// Whether each of these hours has had every host's log, unless it has a flaw.
spec fn is_accounted_for(sources: [Archive], from: Int, until: Int) -> Bool {
  every archive in sources, hour: Hour {
    if from <= hour.number() < until {
      was_opened(archive, hour.number()) or met_flaw(hour.number(), hour.number() + 1)
    }
  }
}

spec fn Day.has_same_figures(self, other: Day) -> Bool {
  @date == other.date and @gaps == other.gaps and identical(@downloads, other.downloads)
}
