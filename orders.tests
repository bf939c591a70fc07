test "each step is half the one before" {
  expect Step.all.map(step => step.fraction()) == [1.0, 0.5, 0.25, 0.125, 0.0625]
}

test "a start is loaded only to begin, to restart or to approach again" {
  expect Action.all.filter(action => action.loads_start()) == [:begin, :restart, :second_approach]
}
