// Returns empty lists for the largest memory. Its table has 16 GiB, but zeros aren't mapped until
// they're used, so this costs only the pages that a test touches.
pub fn largest_lists() -> FreeLists {
  FreeLists {
    entries: List.filled(max_length, Entry { next: 0, back: 0 }),
    fronts: [end; max_level + 1],
  }
}

// `==` can't be used on a record that has a field for proofs.
pub fn has_same_table(a: FreeLists, b: FreeLists) -> Bool {
  a.entries == b.entries and a.fronts == b.fronts
}
