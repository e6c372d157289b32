// What the helpers of `count` claim, and its loops keep true.
part of days

spec fn Day.has_same_figures(self, other: Day) -> Bool {
  @date == other.date and @gaps == other.gaps and identical(@downloads, other.downloads)
}

spec fn grew_by_reads(had: Ledger, has: Ledger) -> Bool {
  every entry: Entry {
    has.entries.has(entry) == (had.entries.has(entry) or was_read(entry))
  }
}

spec fn Tally.is_at_midnight(self, now: Int, network: Rules) -> Bool {
  @ledger.is_in_step(@window, now, now, network)
    and every credit in @ledger.credits { midnight(credit.date) < now }
}

// Whether there are gaps just if the window that `now` is in has a flaw. Those from before the hour
// `begin` are known only by `began_whole`.
spec fn Tally.has_gaps_of(self, begin: Int, now: Int, began_whole: Bool, network: Rules) -> Bool {
  began = window_start(now, network.window_hours)
  @gaps.is_empty() == (not met_flaw(began, now, network) and (began > begin or began_whole))
}

// Whether the window has received all that the ledger has for it, up to and including this hour.
spec fn Tally.has_audio_through(self, hour: Int, network: Rules) -> Bool {
  so_far = Stretch { window: window_start(hour, network.window_hours), until: hour + 1 }
  ledgers.has_audio_of(@window, @ledger.entries, so_far, network)
}

// Whether the window and the ledger have both gained what was read for this hour, and nothing else.
spec fn Tally.has_taken_in(self, hour: Int, had: Tally, network: Rules) -> Bool {
  grew_by_reads(had.ledger, @ledger)
    and (every entry: Entry {
      entry.hour.number() == hour or @ledger.entries.has(entry) == had.ledger.entries.has(entry)
    })
    and (not had.has_audio_through(hour, network) or @has_audio_through(hour, network))
    and @ledger.credits == had.ledger.credits
    and identical(@window.counted, had.window.counted)
}
