// One counting window: what has reached each listener in it, and who has been counted.
import ./requests { Delivery }
import ./rules { Edition }
import ./spans { Span, covered, covers }

pub data Download { listener: Text, episode: Text }

// Editions lay their bytes out differently, so scraps are only pieced together within one.
pub data Transfer { listener: Text, edition: Size }

pub type Window {
  pub readonly editions: [Edition],
  audio_received: Map<Transfer, List<Span>> = Map(),
  pub readonly counted: Set<Download> = Set(),
}
  claim every transfer, _ in @audio_received { transfer.edition < @editions.size }

pub fn Window.new(editions: [Edition]) -> Window {
  claim result.editions == editions
    and result.audio_received.is_empty()
    and result.counted.is_empty()

  Window { editions }
}

pub spec fn Window.has_received(self, transfer: Transfer, byte: Int) -> Bool {
  @audio_received.get(transfer) is some(received) and covers(received, byte)
}

pub spec fn Window.bytes_received(self, transfer: Transfer) -> Int {
  claim result
      == range_list(0, spans.largest_file).count(byte => @has_received(transfer, byte)) by {
    if @audio_received.get(transfer) is some(received) {
      spans.counts_each_byte(received, spans.largest_file)
    }
  }

  spans_received = @audio_received.get(transfer) else return 0
  covered(spans_received)
}

// Whether enough different bytes of one edition of the episode have reached the listener.
pub spec fn Window.is_earned(self, download: Download) -> Bool {
  any transfer, received in @audio_received {
    transfer.listener == download.listener
      and @editions[transfer.edition].episode == download.episode
      and covered(received) >= @editions[transfer.edition].bytes_needed
  }
}

pub fn Window.record(edit self, delivery: Delivery) {
  require delivery.edition < @editions.size

  // The audio that was delivered is credited to its own listener and edition, and nothing else is.
  claim every transfer: Transfer, byte: Int {
    @has_received(transfer, byte)
      == ((old self).has_received(transfer, byte)
        or (transfer.listener == delivery.listener
          and transfer.edition == delivery.edition
          and delivery.span.start <= byte < delivery.span.end
          and covers(@editions[delivery.edition].audio, byte)))
  }

  claim identical(@counted, old @counted) and @editions == old @editions

  audio = delivery.span.within(@editions[delivery.edition].audio)
  key = Transfer { listener: delivery.listener, edition: delivery.edition }
  @audio_received.get_or_insert(key, []).append(audio)
}

// Returns the downloads that have been earned since the last call.
pub fn Window.count_new(edit self) -> Set<Download> {
  claim every download: Download {
    result.has(download) == (@is_earned(download) and not (old @counted).has(download))
  }

  // Whatever is returned is remembered, so no later call returns it again.
  claim every download: Download {
    @counted.has(download) == ((old @counted).has(download) or result.has(download))
  }

  claim identical(@audio_received, old @audio_received) and @editions == old @editions

  var new = Set<Download>()
  for transfer, received in @audio_received {
    edition = @editions[transfer.edition]
    download = Download { listener: transfer.listener, episode: edition.episode }
    if not @counted.has(download) and spans.distinct_bytes(received) >= edition.bytes_needed {
      new.add(download)
    }
  }

  @counted.add_all(new)
  new
}
