import ./tests/helpers/builders { recorder_at, usual, wren }

test "the window is the travel time plus both clocks' errors, in either direction" {
  // Sound takes 200 ms to cross 68.6 m.
  a = recorder_at("a", 0.0, clock_error_ms: 10)
  b = recorder_at("b", 68.6, clock_error_ms: 25)
  sign = each(1, -1)
  expect could_be_one_call(wren(a, 5000), wren(b, 5000 + sign * 235), usual)
  expect not could_be_one_call(wren(a, 5000), wren(b, 5000 + sign * 236), usual)
}

test "part of a millisecond of travel doesn't widen the window" {
  // 100 m takes 291.5 ms, or 302.1 ms on a frosty morning.
  a = recorder_at("a", 0.0)
  b = recorder_at("b", 60.0, 80.0)
  (speed_of_sound, window) = each((343, 291), (331, 302))
  settings = Settings { ..usual, speed_of_sound }
  expect could_be_one_call(wren(a, 0), wren(b, window), settings)
  expect not could_be_one_call(wren(a, 0), wren(b, window + 1), settings)
}

test "recorders exactly at the hearing range are within it, wherever the origin is" {
  (west, east) = each((0.0, 100.0), (28.3, 128.3), (-50.0, 50.0), (524_200.3, 524_300.3))
  first = wren(recorder_at("a", west), 0)
  expect could_be_one_call(first, wren(recorder_at("b", east), 0), usual)
  expect not could_be_one_call(first, wren(recorder_at("b", east + 0.001), 0), usual)
}

test "two species, or two detections by one recorder, are never one call" {
  first = wren(recorder_at("a", 0.0, clock_error_ms: 50), 0)
  robin = Detection { ..wren(recorder_at("b", 0.0), 0), species: "ROBIN" }
  expect not could_be_one_call(first, robin, usual)
  expect not could_be_one_call(first, first, usual)
}

test "extreme times and places don't overflow" {
  a = recorder_at("a", 0.0, clock_error_ms: Int.max_value())
  b = recorder_at("b", 1.0, clock_error_ms: Int.max_value())
  expect could_be_one_call(wren(a, Int.min_value()), wren(b, Int.max_value()), usual)

  far = recorder_at("far", each(1e17, F64.max_value()))
  expect not could_be_one_call(wren(a, 0), wren(far, 0), usual)
}
