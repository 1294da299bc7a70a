const watch_crystal = Timebase { epoch: 1000, seconds: 1, divided_by: 32_768 }

test "a tick that isn't a whole number of nanoseconds doesn't drift" {
  expect watch_crystal.instant_of_tick(1) == 1000 + 30_517
  expect watch_crystal.instant_of_tick(32_768 * 86_400) == 1000 + 86_400 * nanoseconds_per_second
}

fn first_crystal_tick_from(instant: NearInstant) -> Tick { watch_crystal.first_tick_from(instant) }

test first_crystal_tick_from {
  0      => 0
  1000   => 0
  1001   => 1
  31_517 => 1
  31_518 => 2
}

test "a tick's instant leads back to it" (timebase: Timebase, tick: Tick) {
  expect timebase.first_tick_from(timebase.instant_of_tick(tick)) == tick
}

test "a tick before the epoch is rounded to an earlier nanosecond" {
  expect watch_crystal.instant_of_tick(-1) == 1000 - 30_518
  expect watch_crystal.last_tick_by(each(999, 1000 - 30_518)) == -1
  expect watch_crystal.last_tick_by(1000 - 30_519) == -2
}
