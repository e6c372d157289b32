// What the helpers of `count` claim, and its loops keep true.
part of episodes

// Whether each counter has gained what was read for its episode, and nothing else.
spec fn grew_by_reads(had: Map<Text, Counter>, has: Map<Text, Counter>, network: Rules) -> Bool {
  every episode: Text {
    if has.get(episode) is some(counter) {
      had.get(episode) is some(earlier)
        and counter.period == earlier.period
        and identical(counter.network, earlier.network)
        and every entry: Entry {
          counter.ledger.entries.has(entry)
            == (earlier.ledger.entries.has(entry)
              or (was_read(entry) and is_for(entry, episode, counter.period, network)))
        }
    }
  }
}

spec fn are_up_to_date(counters: Map<Text, Counter>, network: Rules) -> Bool {
  every episode: Text {
    if counters.get(episode) is some(counter) {
      identical(counter.network, network) and every entry: Entry {
        counter.ledger.entries.has(entry)
          == (was_read(entry) and is_for(entry, episode, counter.period, network))
      }
    }
  }
}
