test "resin only thickens with age, and sets at its gel time" {
  for gel_time in [1, 7, 14_400, 86_400] {
    expect fluidity(0, gel_time) == fresh
    expect fluidity(gel_time - 1, gel_time) > 0
    expect fluidity(gel_time, gel_time) == 0
    for age in 0..=gel_time {
      expect fluidity(age + 1, gel_time) <= fluidity(age, gel_time)
    }
  }
}

expect viscosity(fluidity(50, 100)) == 266
expect viscosity(0) is none
