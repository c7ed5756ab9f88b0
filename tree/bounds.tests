test "a missing cell doesn't pull the low down to zero" {
  joined = Bounds.of_cell(7).join(Bounds.of_cell(none))
  expect joined == Bounds { low: 7, high: 7, has_gaps: true }
  expect not joined.is_uniform()
}

test "the extreme values aren't mistaken for missing cells" {
  value = each(i32.min_value(), i32.max_value())
  joined = nothing.join(Bounds.of_cell(value))
  expect joined.is_uniform() and joined.cell() == value
}
