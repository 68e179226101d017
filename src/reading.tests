test "the count of skipped frames stops at its largest value" {
  var reading = Reading { skipped_frames: Int.max_value() - 5 }
  for _ in 0..2 { reading.record_jump(i32.max_value(), ends_a_hunt: false) }
  expect reading == Reading { skipped_frames: Int.max_value(), gaps: 2 }
}
