import ./frames { Settings }
import ./panning
import ./stereo
import ./uneven { uneven_frame }

test "a full frame is surveyed and written as it is one band at a time" (
  window: Window,
  settings: Settings,
  seed: Int,
) {
  original = uneven_frame(window, settings.channels, seed)
  var frame = copy original, expected = List<Demand>(), demands = List<PackedDemand>()
  coupling = panning.choose_coupling(frame)
  if coupling is some(pans) { stereo.exchange(edit frame, pans) }
  hearings = Hearings(settings.sample_rate)
  var surveyor = Surveyor(hearings), writer = Writer(hearings, settings.cutoff)
  expect surveyor.survey(frame, coupling, edit demands)
    == frames.survey(original, settings.sample_rate, edit expected)
  expect demands.sum(demand => unpack(demand).plan(settings.cutoff).bits())
    == expected.sum(demand => demand.plan(settings.cutoff).bits())
  var run = Run {}
  writer.encode(frame, coupling, edit run)
  expect run.bytes == frames.encode(original, settings)
}
