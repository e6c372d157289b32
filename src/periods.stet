// An episode's first days, and the downloads that it earns in them.
part proofs/periods

import ./hours { Hour, window_start }
import ./ledger as ledgers { Entry, Ledger, Stretch, is_earned }
import ./requests { Delivery }
import ./rules { Positive, Rules }
import ./windows { Download, Window }

pub type Days = Int where 1 <= it <= 3650

// The hours from `start` up to but not including `end`, by their numbers. `lead_in` is the start of
// the first counting window, and the earliest hour whose logs can change the figures.
pub data Period { lead_in: Int, start: Int, end: Int } where lead_in <= start < end

pub fn Period.new(released: Hour, days: Days, window_hours: Positive) -> Period {
  claim result.lead_in == window_start(released.number(), window_hours)
  claim result.start == released.number() and result.end - result.start == 24 * days

  start = released.number()
  Period { lead_in: start - released.place_in_window(window_hours), start, end: start + 24 * days }
}

pub data Figures { downloads: Int = 0, listeners: Set<Text> = Set() }

// One of a period's downloads. `window` is the first hour of its counting window.
spec data Earning { window: Int, download: Download }
spec data Earnings { items: List<Earning> = [] }

// A download is the period's if it had reached the threshold by the end, and not by the start.
spec fn Period.is_due(self, earning: Earning, entries: [Entry], network: Rules) -> Bool {
  by_start = Stretch { window: earning.window, until: @start }
  by_end = Stretch { window: earning.window, until: @end }
  is_earned(entries, earning.download, by_end, network)
    and not is_earned(entries, earning.download, by_start, network)
}

// Whether the figures count each of these downloads once, and have just their listeners.
spec fn Figures.are_of(self, earned: [Earning]) -> Bool {
  (every later in 0..earned.size, earlier in 0..later { earned[earlier] != earned[later] })
    and @downloads == earned.size
    and every listener: Text {
      @listeners.has(listener) == any earning in earned { earning.download.listener == listener }
    }
}

// Whether the figures are of just the downloads that these deliveries earned in the period.
pub spec fn Figures.follow_from(self, entries: [Entry], period: Period, network: Rules) -> Bool {
  opaque
  any earned: Earnings {
    @are_of(earned.items) and every earning: Earning {
      earned.items.has(earning) == period.is_due(earning, entries, network)
    }
  }
}

// Counts one episode's deliveries, which have to come in the order of their hours. Each episode has
// a Window of its own, because counting goes through all of one, and periods end at any hour.
pub type Counter {
  pub readonly network: read Rules,
  pub readonly period: Period,
  pub readonly latest: Int,  // the hour of the latest delivery, or the period's lead-in
  window: Window,
  figures: Figures = Figures {},  // from the windows before this one
  earned: ProofOnly<Earnings> = proof_only(Earnings {}),
  pub readonly ledger: ProofOnly<Ledger> = proof_only(Ledger {}),
}
  claim @latest < @period.end and every entry in @ledger.entries { entry.hour.number() <= @latest }
  claim @has_window_so_far()
  claim @has_earlier_windows()

pub fn Counter.new(period: Period, network: Rules) -> Counter {
  claim result.period == period and identical(result.network, network)
  claim result.ledger.entries.is_empty()

  Counter { network, period, latest: period.lead_in, window: Window(network.editions) }
}

pub fn Counter.record(edit self, hour: Hour, delivery: Delivery) {
  require not @period.lead_in <= hour.number() < @latest
  claim @period == old @period and identical(@network, old @network)
  claim every entry: Entry {
    @ledger.entries.has(entry)
      == ((old self).ledger.entries.has(entry)
        or (entry == Entry { hour, delivery } and @period.lead_in <= hour.number() < @period.end))
  }

  now = hour.number()
  if not @period.lead_in <= now < @period.end { return }

  if now - hour.place_in_window(@network.window_hours) > @latest {
    @move_to_new_window(now)
  } else {
    @move_within_window(now)
  }

  spec had = @ledger.entries
  @window.record(delivery)
  ledgers.enter(edit @ledger, hour, delivery)
  proof others_stand(had, Entry { hour, delivery }, @network)
}

fn Counter.move_to_new_window(edit self, now: Int) {
  spec began = window_start(now, (old @network).window_hours)
  proved require @latest < began and now < @period.end
  claim @has_moved_to(now, old self)

  spec had = self
  new = if @latest < @period.start { Set() } else { @window.count_new() }
  @figures.add(new)
  proof closes_window(had, new, @figures)
  @earned = proof_only(had.earned_with(new))
  @window = Window(@network.editions)
  @latest = now
  proof ledgers.starts_empty(
    @ledger.entries,
    Stretch { window: began, until: @period.start },
    @network,
  )
  proof ledgers.starts_empty(
    @ledger.entries,
    Stretch { window: began, until: @period.end },
    @network,
  )
}

fn Counter.move_within_window(edit self, now: Int) {
  proved require @latest <= now < @period.end
    and window_start(now, @network.window_hours) == @began()
  claim @has_moved_to(now, old self)

  // What was earned before the period isn't in it, and the window won't count it again.
  if @latest < @period.start <= now {
    proof ledgers.window_earns(@window, @ledger.entries, @by_start(), @network)
    _ = @window.count_new()
  }

  @latest = now
}

pub fn Counter.finish(take self) -> Figures {
  claim result.follow_from((old self).ledger.entries, old @period, old @network)

  spec had = self
  new = if @latest < @period.start { Set() } else { @window.count_new() }
  @figures.add(new)
  proof closes_window(had, new, @figures)
  take @figures
}

fn Figures.add(edit self, new: Set<Download>) {
  claim @downloads == old @downloads + new.size
  claim every listener: Text {
    @listeners.has(listener)
      == ((old @listeners).has(listener) or any download in new { download.listener == listener })
  }

  @downloads += new.size
  for download in new { @listeners.add(download.listener) }
}
