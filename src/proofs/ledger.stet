// How a ledger and a Window stay in step as the hours go by.
part of ledger

// Whether the credits are those that were due before the hour `until`.
pub spec fn Ledger.is_settled(self, until: Int, network: Rules) -> Bool {
  opaque
  @has_no_repeats() and every credit: Credit {
    @credits.has(credit) == was_due(@entries, credit, until, network)
  }
}

spec fn was_due(entries: [Entry], credit: Credit, until: Int, network: Rules) -> Bool {
  by_morning = Stretch { window: credit.window, until: min(midnight(credit.date), until) }
  by_night = Stretch { window: credit.window, until: min(midnight(credit.date) + 24, until) }
  is_earned(entries, credit.download, by_night, network)
    and not is_earned(entries, credit.download, by_morning, network)
}

// Whether `window` has received just the audio that was sent in the stretch.
pub spec fn has_audio_of(
  window: Window,
  entries: [Entry],
  stretch: Stretch,
  network: Rules,
) -> Bool {
  window.editions == network.editions and every transfer: Transfer, byte: Int {
    window.has_received(transfer, byte)
      == (was_sent(entries, transfer, byte, stretch, network)
        and network.editions.get(transfer.edition) is some(edition)
        and covers(edition.audio, byte))
  }
}

// Whether `window` has counted just the downloads that were earned in the stretch.
pub spec fn has_counts_of(
  window: Window,
  entries: [Entry],
  stretch: Stretch,
  network: Rules,
) -> Bool {
  every download: Download {
    window.counted.has(download) == is_earned(entries, download, stretch, network)
  }
}

// More deliveries never undo a download.
pub proof fn stays_earned(
  fewer: [Entry],
  shorter: Stretch,
  more: [Entry],
  longer: Stretch,
  download: Download,
  network: Rules,
) {
  require every entry in fewer {
    if entry.is_in(shorter, network) { more.has(entry) and entry.is_in(longer, network) }
  }

  claim if is_earned(fewer, download, shorter, network) {
    is_earned(more, download, longer, network)
  }
}

proof fn window_agrees(
  window: Window,
  entries: [Entry],
  stretch: Stretch,
  download: Download,
  network: Rules,
) {
  require has_audio_of(window, entries, stretch, network)
  claim window.is_earned(download) == is_earned(entries, download, stretch, network)

  prove every transfer: Transfer {
    audio_sent(entries, transfer, stretch, network) == window.bytes_received(transfer)
  }
}

// What's sent from the hour `until` on can't change what was earned before it.
pub proof fn past_stands(had: Ledger, has: Ledger, until: Int, network: Rules) {
  require had.credits == has.credits, had.is_settled(until, network)
  require every entry: Entry {
    if entry.hour.number() < until { had.entries.has(entry) == has.entries.has(entry) }
  }

  claim has.is_settled(until, network)
  claim every download: Download, stretch: Stretch {
    if stretch.until <= until {
      is_earned(had.entries, download, stretch, network)
        == is_earned(has.entries, download, stretch, network)
    }
  }

  prove every download: Download, stretch: Stretch {
    if stretch.until <= until {
      is_earned(had.entries, download, stretch, network)
        == is_earned(has.entries, download, stretch, network)
    }
  } by {
    if stretch.until <= until {
      stays_earned(had.entries, stretch, has.entries, stretch, download, network)
      stays_earned(has.entries, stretch, had.entries, stretch, download, network)
    }
  }
}

pub spec fn Ledger.with_credits(self, date: time.Date, window: Int, new: Set<Download>) -> Ledger {
  Ledger {
    entries: @entries,
    credits: @credits + new.items().map(item => Credit { date, window, download: item.key }),
  }
}

// Crediting what was earned in `from..until`, which is in one day and one window, settles those
// hours.
pub proof fn settles(
  ledger: Ledger,
  new: Set<Download>,
  date: time.Date,
  from: Int,
  until: Int,
  network: Rules,
) {
  spec window = window_start(until - 1, network.window_hours)
  spec credited = ledger.with_credits(date, window, new)

  require midnight(date) < until <= midnight(date) + 24, from == max(midnight(date), window)
  require ledger.is_settled(from, network)
  require every download: Download {
    new.has(download)
      == (is_earned(ledger.entries, download, Stretch { window, until }, network)
        and not is_earned(ledger.entries, download, Stretch { window, until: from }, network))
  }

  claim credited.is_settled(until, network)

  entries = ledger.entries
  prove every credit: Credit {
    was_due(entries, credit, until, network)
      == (was_due(entries, credit, from, network)
        or (credit.date == date and credit.window == window and new.has(credit.download)))
  } by {
    falls_due(entries, credit, date, from, until, network)
  }

  prove every credit in ledger.credits {
    not (credit.window == window and new.has(credit.download))
  } by {
    stays_earned(
      entries,
      Stretch { window: credit.window, until: min(midnight(credit.date) + 24, from) },
      entries,
      Stretch { window: credit.window, until: from },
      credit.download,
      network,
    )
  }

  prove credited.has_no_repeats()
}

// The only credits that fall due in `from..until` are that day's, in that window.
proof fn falls_due(
  entries: [Entry],
  credit: Credit,
  date: time.Date,
  from: Int,
  until: Int,
  network: Rules,
) {
  spec window = window_start(until - 1, network.window_hours)
  spec earlier = Stretch { window: credit.window, until: from }
  spec later = Stretch { window: credit.window, until }

  require midnight(date) < until <= midnight(date) + 24, from == max(midnight(date), window)

  claim was_due(entries, credit, until, network)
    == (was_due(entries, credit, from, network)
      or (credit.date == date
        and credit.window == window
        and is_earned(entries, credit.download, later, network)
        and not is_earned(entries, credit.download, earlier, network)))

  morning = Stretch { window: credit.window, until: midnight(date) }
  stays_earned(entries, earlier, entries, later, credit.download, network)
  if credit.window == window {
    stays_earned(entries, morning, entries, earlier, credit.download, network)
  }
}

// A window that has the ledger's audio earns what the ledger does.
pub proof fn window_earns(window: Window, entries: [Entry], stretch: Stretch, network: Rules) {
  require has_audio_of(window, entries, stretch, network)
  claim every download: Download {
    window.is_earned(download) == is_earned(entries, download, stretch, network)
  } by {
    window_agrees(window, entries, stretch, download, network)
  }
}

pub proof fn time_only_adds(entries: [Entry], window: Int, from: Int, until: Int, network: Rules) {
  require from <= until
  claim every download: Download {
    if is_earned(entries, download, Stretch { window, until: from }, network) {
      is_earned(entries, download, Stretch { window, until }, network)
    }
  }
}

pub proof fn starts_empty(entries: [Entry], stretch: Stretch, network: Rules) {
  require every entry in entries { not entry.is_in(stretch, network) }
  claim every download: Download { not is_earned(entries, download, stretch, network) }
}

// What's true as the hour `now` begins, if downloads were last credited at the hour `settled`.
pub spec fn Ledger.is_in_step(
  self,
  window: Window,
  now: Int,
  settled: Int,
  network: Rules,
) -> Bool {
  began = window_start(now, network.window_hours)
  (every entry in @entries { entry.hour.number() < now })
    and @is_settled(settled, network)
    and has_audio_of(window, @entries, Stretch { window: began, until: now }, network)
    and has_counts_of(window, @entries, Stretch { window: began, until: settled }, network)
}

// Whether no other day's figures have changed, and no later day has any.
pub spec fn Ledger.only_adds_to(self, date: time.Date, had: Ledger) -> Bool {
  (every credit in @credits { midnight(credit.date) <= midnight(date) })
    and every other: time.Date, episode: Text {
      other == date or @figure(other, episode) == had.figure(other, episode)
    }
}

pub proof fn begins_in_step(window: Window, now: Int, network: Rules) {
  require window.editions == network.editions, window.counted.is_empty()
  require every transfer: Transfer, byte: Int { not window.has_received(transfer, byte) }
  claim Ledger {}.is_in_step(window, now, now, network)
}

pub proof fn settles_each_day(ledger: Ledger, until: Int, network: Rules) {
  require ledger.is_settled(until, network)
  claim ledger.has_no_repeats()
  claim every credit: Credit {
    if midnight(credit.date) + 24 <= until {
      ledger.credits.has(credit) == ledger.is_due(credit, network)
    }
  }
}
