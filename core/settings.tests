expect default_settings().first_bad() is none

test "the smallest counts are accepted" {
  smallest = Settings {
    star_sightings: 2,
    star_wait: 2,
    star_memory: 2,
    max_misses: 0,
    max_cloudy_looks: 1,
    min_length: 3,
    max_length: 3,
    slow_window: 0,
  }

  expect smallest.first_bad() is none
}

test "a distance or a speed has to be finite and above zero" {
  bad = each(0.0, -1.0, F64.infinity(), 0.0 / 0.0)
  expect Settings { star_radius: bad }.first_bad() == :star_radius
  expect Settings { max_speed: bad }.first_bad() == :max_speed
  expect Settings { search_radius: bad }.first_bad() == :search_radius
  expect Settings { fit_tolerance: bad }.first_bad() == :fit_tolerance
}

test "a count that is just out of range is named" {
  expect Settings { max_misses: -1 }.first_bad() == :max_misses
  expect Settings { max_cloudy_looks: 0 }.first_bad() == :max_cloudy_looks
  expect Settings { min_length: 2 }.first_bad() == :min_length
  expect Settings { max_length: 4 }.first_bad() == :max_length
  expect Settings { star_sightings: each(1, 6) }.first_bad() == :star_sightings
  expect Settings { star_wait: 2 }.first_bad() == :star_wait
  expect Settings { star_memory: 9 }.first_bad() == :star_memory
  expect Settings { slow_window: -1 }.first_bad() == :slow_window
}
