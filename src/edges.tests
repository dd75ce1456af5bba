import ./samples { widening, wrapping }

test "a series runs out just past its last label" {
  start = each(0, 1, 2, 7, 1000, 1 << 62)
  rising = reading.assemble(["", ""], [widening(start, 1)], 1)
  expect first_missing(rising, :down) == -start - 1 and first_missing(rising, :up) is none

  falling = reading.assemble(["", ""], [widening(start, -2)], 1)
  expect first_missing(falling, :up) == start / 2 + 1 and first_missing(falling, :down) is none
}

fn steps_for(limit: Int, start: Int, step: Int, size: Int, most: Int = Int.max_value()) -> Int? {
  (first, stride) = (Integer.from_int(start), Integer.from_int(step))
  steps_to_get_below(Integer.from_int(limit), first, stride, Integer.from_int(size), most)
}

test "the fewest steps are the ones that counting finds" {
  for size in 1..=16 {
    for step in -size..=size {
      for start in 0..size {
        for limit in 0..=size {
          counted = List
            .filled_by(size, steps => (start + steps * step).floor_mod(size))
            .find_where(value => value < limit)
          expect steps_for(limit, start, step, size) == counted
          if counted is some(steps) and steps > 0 {
            expect steps_for(limit, start, step, size, most: steps) == steps
            expect steps_for(limit, start, step, size, most: steps - 1) is none
          }
        }
      }
    }
  }
}

test "the longest lap takes few calls, and doesn't overflow" (start: Int, step: Int) {
  size = each(Int.max_value(), 7_540_113_804_746_346_429)  // The second is Fibonacci's.
  stride = each(step, 4_660_046_610_375_530_309)
  steps = steps_for(1, start, stride, size) else return
  expect (i128(steps) * stride + start).floor_mod(size) == 0
}

test "the ends of a range are found behind a carry" {
  (hours, seconds) = (widening(500, 0), wrapping(30, 7, 0, 60))
  clock = reading.assemble(["", ":", ":", ""], [hours, wrapping(20, 0, 0, 60), seconds], 1)
  other = reading.assemble(["", ":", ":", ""], [hours, wrapping(20, 0, 1, 60), seconds], 1)
  expect Set.of(rare_values(clock, other).filter_map(index => clock.label_at(index)))
    == Set.of(["501:00:03", "500:59:00", "500:00:54", "499:59:58"])
}
