// A total over some of a list's items is one over all of them, with 0 for the rest.

pub proof fn sum_of_subset<T: Exact + Equal>(part: [T], all: [T], f: fn(T) -> Int) {
  require is_distinct(part), is_distinct(all), every item in part { all.has(item) }
  claim part.sum(f) == all.sum(item => if part.has(item) { f(item) } else { 0 })

  if part.last() is some(last) and all.find_where(item => item == last) is some(at) {
    spec rest = part[..part.size - 1]
    sum_of_subset(rest, all, f)
    sum_differs_at(
      all,
      at,
      item => if part.has(item) { f(item) } else { 0 },
      item => if rest.has(item) { f(item) } else { 0 },
    )
  }
}

pub spec fn is_distinct<T: Exact + Equal>(items: [T]) -> Bool {
  every a in 0..items.size {
    every b in 0..a { items[a] != items[b] }
  }
}
