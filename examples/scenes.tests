test "a scene is audible, doesn't clip, and has no jump at its join" {
  samples = each(Scene.all).synthesise(30_000)
  expect samples.size == 30_000 * channels
  expect samples.any(sample => sample.abs() > 1000)
  expect samples.all(sample => sample.abs() < 32_000)

  step_at = List.filled_by(30_000, at => {
    (Int(samples[2 * at]) - samples[(2 * at - 2).floor_mod(samples.size)]).abs()
  })

  expect step_at[1..].any(step => step > step_at[0])
}
