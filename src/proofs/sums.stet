// Why `floor_sum` adds up what it says.
part of overlap

// The sum, one term at a time.
spec fn plain_sum(count: Int, step: Int, start: Int, divisor: Int) -> Int {
  if count <= 0 or divisor <= 0 { return 0 }
  plain_sum(count - 1, step, start, divisor) + (step * (count - 1) + start).floor_div(divisor)
}

proof fn whole_parts_come_out(count: Int, step: Int, start: Int, divisor: Int) {
  require count >= 0, divisor > 0
  decreases count

  spec small_step = step.floor_mod(divisor)
  spec small_start = start.floor_mod(divisor)
  claim 2 * plain_sum(count, step, start, divisor)
    == count * (count - 1) * step.floor_div(divisor)
      + 2 * count * start.floor_div(divisor)
      + 2 * plain_sum(count, small_step, small_start, divisor)

  if count > 0 {
    whole_parts_come_out(count - 1, step, start, divisor)
    spec whole = step.floor_div(divisor) * (count - 1) + start.floor_div(divisor)
    spec rest = small_step * (count - 1) + small_start
    multiple_comes_out(whole, rest, divisor)
  }
}

proof fn multiple_comes_out(whole: Int, rest: Int, divisor: Int) {
  require divisor > 0

  claim (whole * divisor + rest).floor_div(divisor) == whole + rest.floor_div(divisor)
}

// The same points, counted with the axes swapped, under a line that ends at a height of `reach`.
spec fn swapped_sum(reach: Int, step: Int, divisor: Int) -> Int {
  if reach < divisor or divisor <= 0 or step <= 0 { return 0 }
  swapped_sum(reach - divisor, step, divisor) + (reach - divisor).floor_div(step)
}

proof fn one_more_step(reach: Int, step: Int, divisor: Int) {
  require reach >= 0, 0 < step < divisor
  decreases reach

  claim swapped_sum(reach + step, step, divisor)
    == swapped_sum(reach, step, divisor) + reach.floor_div(divisor)

  if reach >= divisor { one_more_step(reach - divisor, step, divisor) }
}

proof fn axes_swap(count: Int, step: Int, start: Int, divisor: Int) {
  require count >= 0, 0 <= step < divisor, 0 <= start < divisor
  decreases count

  claim plain_sum(count, step, start, divisor) == swapped_sum(step * count + start, step, divisor)

  if count > 0 {
    axes_swap(count - 1, step, start, divisor)
    if step > 0 { one_more_step(step * (count - 1) + start, step, divisor) }
  }
}

proof fn swapped_sum_is_plain(count: Int, start: Int, step: Int, divisor: Int) {
  require count >= 0, 0 < step, 0 <= start < divisor
  decreases count

  claim swapped_sum(divisor * count + start, step, divisor)
    == plain_sum(count, divisor, start, step)

  if count > 0 { swapped_sum_is_plain(count - 1, start, step, divisor) }
}
