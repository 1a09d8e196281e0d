test "adaptive bands send under half of the messages that even ones do, upkeep included" {
  set_time_limit(120s)
  even = watch(40, Options { shrink_percent: 0 })
  adaptive = watch(40, Options {})
  expect 2 * (adaptive.updates + adaptive.resizes + adaptive.answers) < even.updates
}
