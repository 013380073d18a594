// Lemmas that show that the order of a sponsor's places makes no difference to their record.
part of sponsors

proof fn permutation_filter_map<T: Exact, U: Exact + Copy + Owned>(a: [T], b: [T], f: fn(T) -> U?) {
  require is_permutation(a, b)
  claim is_permutation(a.filter_map(f), b.filter_map(f))

  prove every y in a.filter_map(f) + b.filter_map(f) {
    a.filter_map(f).count_of(y) == b.filter_map(f).count_of(y)
  } by {
    count_of_filter_map(a, f, y)
    count_of_filter_map(b, f, y)
  }
}

proof fn count_of_filter_map<T: Exact, U: Exact + Copy + Owned>(a: [T], f: fn(T) -> U?, y: U) {
  claim a.filter_map(f).count_of(y) == a.count(x => identical(f(x), some(y)))
}
