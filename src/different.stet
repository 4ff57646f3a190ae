// Counts the different values in a list.

pub fn count<K: Key + Plain>(values: [K]) -> Int {
  claim result == SpecSet.of(values).size()

  Set.of(values).size
}

pub proof fn same_size<K: Key>(a: SpecSet<K>, b: SpecSet<K>) {
  require every value: K { a.has(value) == b.has(value) }
  claim a.size() == b.size()
}
