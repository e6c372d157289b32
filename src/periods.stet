// An episode's first days, and the downloads that it earns in them.
import ./hours { Hour }
import ./requests { Delivery }
import ./rules { Positive, Rules }
import ./windows { Download, Window }

pub type Days = Int where 1 <= it <= 3650

// The hours from `start` up to but not including `end`, by their numbers. `lead_in` is the start of
// the first counting window, and the earliest hour whose logs can change the figures.
pub data Period { lead_in: Int, start: Int, end: Int }

pub fn Period.new(released: Hour, days: Days, window_hours: Positive) -> Period {
  start = released.number()
  Period { lead_in: start - released.place_in_window(window_hours), start, end: start + 24 * days }
}

pub data Figures { downloads: Int = 0, listeners: Set<Text> = Set() }

// Counts one episode's deliveries, which have to come in the order of their hours. Each episode has
// a Window of its own, because counting goes through all of one, and periods end at any hour.
pub type Counter {
  network: read Rules,
  period: Period,
  latest: Int,  // the hour of the latest delivery, or the period's lead-in
  window: Window,
  figures: Figures = Figures {},  // from the windows before this one
}

pub fn Counter.new(period: Period, network: Rules) -> Counter {
  Counter { network, period, latest: period.lead_in, window: Window(network.editions) }
}

pub fn Counter.record(edit self, hour: Hour, delivery: Delivery) {
  now = hour.number()
  if not @period.lead_in <= now < @period.end { return }

  if now - hour.place_in_window(@network.window_hours) > @latest {
    if @latest >= @period.start { @figures.add(@window.count_new()) }
    @window = Window(@network.editions)
  }

  // What was earned before the period isn't in it, and the window won't count it again.
  if @latest < @period.start <= now { _ = @window.count_new() }

  @latest = now
  @window.record(delivery)
}

pub fn Counter.finish(take self) -> Figures {
  if @latest >= @period.start { @figures.add(@window.count_new()) }
  take @figures
}

fn Figures.add(edit self, new: Set<Download>) {
  @downloads += new.size
  for download in new { @listeners.add(download.listener) }
}
