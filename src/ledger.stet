// The rules of counting, stated over all of the deliveries at once and a byte at a time. Only
// claims use this module, and none of it runs. Times are numbers of hours, as in hours.stet.
part proofs/ledger

import time
import ./hours { Hour, midnight, window_start }
import ./requests { Delivery }
import ./rules { Rules }
import ./spans { covers }
import ./windows { Download, Transfer, Window }

// A delivery, and the hour whose log has it.
pub data Entry { hour: Hour, delivery: Delivery }

// One of a day's downloads. `window` is the first hour of its counting window.
pub spec data Credit { date: time.Date, window: Int, download: Download }

// What the logs delivered, and who is behind each day's figures.
pub spec data Ledger { entries: List<Entry> = [], credits: List<Credit> = [] }

pub fn enter(edit ledger: ProofOnly<Ledger>, hour: Hour, delivery: Delivery) {
  ledger = proof_only(Ledger { ..ledger, entries: ledger.entries + [Entry { hour, delivery }] })
}

// The part of a counting window that comes before the hour `until`.
pub spec data Stretch { window: Int, until: Int }

spec fn Entry.is_in(self, stretch: Stretch, network: Rules) -> Bool {
  window_start(@hour.number(), network.window_hours) == stretch.window
    and @hour.number() < stretch.until
}

pub spec fn was_sent(
  entries: [Entry],
  transfer: Transfer,
  byte: Int,
  stretch: Stretch,
  network: Rules,
) -> Bool {
  any entry in entries {
    entry.is_in(stretch, network)
      and entry.delivery.listener == transfer.listener
      and entry.delivery.edition == transfer.edition
      and entry.delivery.span.start <= byte < entry.delivery.span.end
  }
}

// How many different bytes of the edition's audio were sent to the listener.
spec fn audio_sent(entries: [Entry], transfer: Transfer, stretch: Stretch, network: Rules) -> Int {
  opaque
  edition = network.editions.get(transfer.edition) else return 0
  range_list(0, spans.largest_file).count(
    byte => covers(edition.audio, byte) and was_sent(entries, transfer, byte, stretch, network)
  )
}

// Whether enough audio of one edition of the episode was sent to the listener.
pub spec fn is_earned(
  entries: [Entry],
  download: Download,
  stretch: Stretch,
  network: Rules,
) -> Bool {
  opaque
  any at, edition in network.editions {
    transfer = Transfer { listener: download.listener, edition: at }
    edition.episode == download.episode
      and audio_sent(entries, transfer, stretch, network) >= edition.bytes_needed
  }
}

// A download belongs to the day on which it reached the threshold.
pub spec fn Ledger.is_due(self, credit: Credit, network: Rules) -> Bool {
  by_morning = Stretch { window: credit.window, until: midnight(credit.date) }
  by_night = Stretch { window: credit.window, until: midnight(credit.date) + 24 }
  is_earned(@entries, credit.download, by_night, network)
    and not is_earned(@entries, credit.download, by_morning, network)
}

// Whether no listener is credited twice with one episode in one window, on one day or on two.
pub spec fn Ledger.has_no_repeats(self) -> Bool {
  every later in 0..@credits.size, earlier in 0..later {
    @credits[earlier].window != @credits[later].window
      or @credits[earlier].download != @credits[later].download
  }
}

pub spec fn Ledger.figure(self, date: time.Date, episode: Text) -> Int {
  @credits.count(credit => credit.date == date and credit.download.episode == episode)
}
