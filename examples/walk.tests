import ambience { Sound }
import ./scenes { Scene }

test "the walk starts in the wind alone, reaches the market alone, and ends in silence" {
  files = Scene.all.map(scene => {
    ambience.encode(Sound { sample_rate, channels, samples: scene.synthesise(4000) })
  })

  rain = Clip.open(files[Int(Scene.rain)])
  wind = Clip.open(files[Int(Scene.wind)])
  market = Clip.open(files[Int(Scene.market)])
  stages = mix(rain, wind, market, 4000).chunks(4000 * channels).list()
  expect stages.size == 7
  expect stages[0].last_items(6000) == ambience.decode(wind).last_items(6000)
  expect stages[5] == ambience.decode(market)
  expect stages[6].last_items(2) == [0, 0]
}
