// Why an edition that's written out in full is accepted just when its changes have no mistake.

part of changes

proof fn distinct_join<T: Exact>(first: [T], second: [T], key: fn(T) -> Text) {
  claim if first.all_distinct(key) {
    (first + second).all_distinct(key)
      == (second.all_distinct(key) and every a in first {
        every b in second { key(a) != key(b) }
      })
  }

  prove every at, item in first { identical((first + second)[at], item) }
  prove every at, item in second { identical((first + second)[first.size + at], item) }
}

proof fn mistakes_are_kept(
  codes: [Text],
  fates: [(Text, Fate)],
  earlier: Set<Text>,
  changed: [(Text, Fate)],
  new_codes: [Text],
) {
  require are_all_fates(fates, earlier, changed), are_all_codes(codes, earlier, changed, new_codes)
  require fates.all_distinct(((source, _)) => source)
    == changed.all_distinct(((source, _)) => source)
  require codes.all_distinct(code => code) == are_new(new_codes, earlier, changed)
  claim if accounts_for(fates, earlier) and fits(fates, codes) { are_consistent(changed, earlier) }
  claim if are_consistent(changed, earlier) { accounts_for(fates, earlier) }
  claim if are_consistent(changed, earlier) and are_new(new_codes, earlier, changed) {
    fits(fates, codes)
  }
}
