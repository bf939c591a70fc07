test "a step of fraction f aims for f/4 of the tolerance, and a full one for all of it" {
  expect Step.all.map(step => target_error(step, 64.0)) == [64.0, 8.0, 4.0, 2.0, 1.0]
}
