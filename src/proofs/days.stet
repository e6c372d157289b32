// What the helpers of `count` claim, and its loops keep true.
part of days

spec fn grew_by_reads(had: Ledger, has: Ledger) -> Bool {
  every entry: Entry {
    has.entries.has(entry) == (had.entries.has(entry) or was_read(entry))
  }
}

spec fn Tally.is_at_midnight(self, now: Int, network: Rules) -> Bool {
  @ledger.is_in_step(@window, now, now, network)
    and every credit in @ledger.credits { midnight(credit.date) < now }
}

// Whether there are gaps just if the window that `now` is in has a flaw. Those from before the hour
// `begin` are known only by `began_whole`.
spec fn are_gaps_of_window(
  gaps: [Gap],
  begin: Int,
  now: Int,
  began_whole: Bool,
  network: Rules,
) -> Bool {
  began = window_start(now, network.window_hours)
  gaps.is_empty() == (not met_flaw(began, now, network) and (began > begin or began_whole))
}

// Whether the window has received all that the ledger has for it, up to and including this hour.
spec fn Tally.has_audio_through(self, hour: Int, network: Rules) -> Bool {
  so_far = Stretch { window: window_start(hour, network.window_hours), until: hour + 1 }
  ledgers.has_audio_of(@window, @ledger.entries, so_far, network)
}
