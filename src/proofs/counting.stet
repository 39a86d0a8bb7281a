// Why adding up the index's counts gives the number of records in a group.
part of subscribers

spec fn Subscribers.index_count(self, combination: Combination) -> Int {
  min(@records.rows_with(it => it.combination, combination).size(), max_index_count)
}

proof fn index_counts_add_up(subscribers: Subscribers, combinations: [Combination]) {
  require every j in 0..combinations.size {
    every i in 0..j { combinations[i] < combinations[j] }
  }

  claim if subscribers.is_countable() {
    combinations.sum(combination => subscribers.index_count(combination))
      == subscribers.records.entries().count(record => combinations.has(record.1))
  }

  if combinations.last() is some(last) {
    index_counts_add_up(subscribers, combinations[..combinations.size - 1])
    index_counts_records(subscribers, last)
  }
}

// The index and the records have the same ids, each just once, so neither has more than the other.
proof fn index_counts_records(subscribers: Subscribers, combination: Combination) {
  claim subscribers.records.rows_with(it => it.combination, combination).size()
    == subscribers.records.entries().count(record => record.1 == combination)

  indexed = subscribers.records.rows_with(it => it.combination, combination).keys()
  records = subscribers.records.entries()
  matching = records.filter(record => record.1 == combination)
  prove records.all_distinct(record => record.0)
  prove every id: Text {
    indexed.has(id) == (subscribers.records.row(id) == combination)
  }

  pigeonhole(matching, record => record.0, indexed)
  pigeonhole(indexed, id => id, matching.map(record => record.0))
}
