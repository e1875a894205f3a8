test Stop.code {
  Stop.new_edition   => "guide_changed"
  Stop.precedent(7)  => "harsher_than_7"
  Stop.exception(7)  => "harsher_than_exception_7"
  Stop.cannot_repeat => "cannot_repeat"
}

test "every stop is read back from its code" (stop: Stop) {
  expect Stop.from_code(stop.code()) == stop
}

expect Stop.from_code(each(none, some("part_in_use"), some("harsher_than_"), some("7"))) is none
