fn first_load(count: Size) -> (Int, Bool) {
  var gauge = Gauge()
  _ = gauge.admit(count)
  load = gauge.release()
  (load.size, load.has_alarm)
}

test first_load {
  0   => (0, true)
  237 => (237, true)
  238 => (238, false)
  270 => (238, false)
  271 => (239, false)
  303 => (239, false)
  304 => (239, true)
}

test "an overflow is reported once" {
  var gauge = Gauge()
  expect gauge.admit(1000) == 303
  expect gauge.release().has_alarm
  expect gauge.admit(238) == 238
  expect not gauge.release().has_alarm
}

test "a line that has ended drains with no alarm, until it starts again" {
  var gauge = Gauge()
  _ = gauge.admit(250)
  gauge.end()
  for size in [238, 12, 0] { expect gauge.release() == Load { size, has_alarm: false } }
  _ = gauge.admit(1)
  expect gauge.release() == Load { size: 1, has_alarm: true }
}
