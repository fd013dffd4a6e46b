// The search tries the value that it would like best first, and then those nearest to it.

// Visits every number from `least` to `most` once, alternately above and below the first.
pub type Outward { least: Int, most: Int, below: Int, above: Int, goes_up: Bool }

// If `preferred` is out of range, this starts at the nearer end.
pub fn outward(preferred: Int, least: Int, most: Int) -> Outward {
  first = max(min(preferred, most), least)
  Outward { least, most, below: first, above: first + 1, goes_up: false }
}

pub Outward is Iterator {
  fn next(edit self) -> Int? {
    can_fall = @least <= @below <= @most
    if @above <= @most and (@goes_up or not can_fall) {
      @goes_up = false
      @above += 1
      return @above - 1
    }

    if not can_fall { return none }
    @goes_up = true
    @below -= 1
    @below + 1
  }
}

fn visited(preferred: Int, least: Int, most: Int) -> List<Int> {
  var numbers = List<Int>()
  for number in outward(preferred, least, most) { numbers.push(number) }
  numbers
}

expect visited(3, 1, 7) == [3, 4, 2, 5, 1, 6, 7]

test "each number in range is visited once" (preferred: i8, least: i8, most: i8) {
  expect visited(preferred, least, most).sorted()
    == List.filled_by(max(Int(most) - least + 1, 0), index => least + index)
}
