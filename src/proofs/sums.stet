// Comparing the sums of two lists that may be in different orders. None of this runs.

// If each item that adds to the first sum adds at least as much to the second, that's no smaller.
pub proof fn sum_within<T: Exact>(few: [T], many: [T], small: fn(T) -> Int, large: fn(T) -> Int) {
  require few.all_distinct(item => item)
  require every item in few {
    small(item) <= 0 or (many.has(item) and small(item) <= large(item))
  }

  require every item in many { large(item) >= 0 }
  claim few.sum(small) <= many.sum(large)
  decreases few.size

  if few.size == 0 { return }
  rest = few[..few.size - 1]
  last = few[few.size - 1]
  if small(last) > 0 and many.find(last) is some(at) {
    // The last item is set against its twin, and both are taken out.
    sum_without(many, at, large)
    sum_within(rest, many.without(at), small, large)
  } else {
    sum_within(rest, many, small, large)
  }
}
