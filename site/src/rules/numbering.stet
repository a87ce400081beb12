// Records are numbered by counting up, but an edited backup may leave no room to count.

pub fn lowest_free(is_taken: fn(Int) -> Bool) -> Int {
  for number in 1..Int.max_value() {
    if not is_taken(number) { return number }
  }

  panic("no browser can hold that many records")
}
