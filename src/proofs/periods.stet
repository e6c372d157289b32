// How a Counter stays in step with its ledger.
part of periods

spec fn Counter.began(self) -> Int { window_start(@latest, @network.window_hours) }
spec fn Counter.by_start(self) -> Stretch { Stretch { window: @began(), until: @period.start } }
spec fn Counter.by_end(self) -> Stretch { Stretch { window: @began(), until: @period.end } }

// Whether the window has all of its audio, and has counted just what was earned before the period,
// once that has begun.
spec fn Counter.has_window_so_far(self) -> Bool {
  ledgers.has_audio_of(@window, @ledger.entries, @by_end(), @network) and every download: Download {
    @window.counted.has(download)
      == (@latest >= @period.start and is_earned(@ledger.entries, download, @by_start(), @network))
  }
}

spec fn Counter.has_earlier_windows(self) -> Bool {
  @figures.are_of(@earned.items) and every earning: Earning {
    @earned.items.has(earning)
      == (earning.window != @began() and @period.is_due(earning, @ledger.entries, @network))
  }
}

spec fn Counter.has_moved_to(self, now: Int, had: Counter) -> Bool {
  @latest == now
    and @period == had.period
    and identical(@network, had.network)
    and @ledger.entries == had.ledger.entries
}

spec fn Counter.earned_with(self, new: Set<Download>) -> Earnings {
  window = @began()
  Earnings {
    items: @earned.items + new.items().map(item => Earning { window, download: item.key }),
  }
}

// Adding the window's new downloads gives the figures of the whole ledger.
proof fn closes_window(had: Counter, new: Set<Download>, figures: Figures) {
  spec entries = had.ledger.entries
  spec earned = had.earned_with(new)

  require every download: Download {
    new.has(download)
      == (had.latest >= had.period.start
        and had.window.is_earned(download)
        and not had.window.counted.has(download))
  }

  require figures.downloads == had.figures.downloads + new.size
  require every listener: Text {
    figures.listeners.has(listener)
      == (had.figures.listeners.has(listener)
        or any download in new { download.listener == listener })
  }

  claim figures.are_of(earned.items)
  claim every earning: Earning {
    earned.items.has(earning) == had.period.is_due(earning, entries, had.network)
  }

  claim figures.follow_from(entries, had.period, had.network)

  ledgers.window_earns(had.window, entries, had.by_end(), had.network)
  prove every download: Download {
    new.has(download)
      == had.period.is_due(Earning { window: had.began(), download }, entries, had.network)
  } by {
    if had.latest < had.period.start {
      ledgers.stays_earned(entries, had.by_end(), entries, had.by_start(), download, had.network)
    }
  }

  prove every earning: Earning {
    earned.items.has(earning)
      == (had.earned.items.has(earning)
        or (earning.window == had.began() and new.has(earning.download)))
  }
}

// A delivery changes nothing in another window, or before its own hour.
proof fn others_stand(had: [Entry], entry: Entry, network: Rules) {
  spec now = entry.hour.number()
  claim every download: Download, stretch: Stretch {
    if stretch.window != window_start(now, network.window_hours) or stretch.until <= now {
      is_earned(had + [entry], download, stretch, network)
        == is_earned(had, download, stretch, network)
    }
  }
}
