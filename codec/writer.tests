import ./frames { Settings }
import ./panning
import ./uneven { uneven_frame }

test "a full frame is surveyed and written as it is one band at a time" (
  window: Window,
  settings: Settings,
  seed: Int,
) {
  var frame = uneven_frame(window, settings.channels, seed)
  var expected = List<Demand>(), demands = List<PackedDemand>()
  coupling = panning.couple(edit frame)
  hearings = Hearings(settings.sample_rate)
  var surveyor = Surveyor(hearings), writer = Writer(hearings, settings.cutoff)
  expect surveyor.survey(frame, coupling, edit demands)
    == frames.survey(frame, coupling, settings.sample_rate, edit expected)
  expect demands.sum(demand => unpack(demand).plan(settings.cutoff).bits())
    == expected.sum(demand => demand.plan(settings.cutoff).bits())
  var run = Run {}
  writer.encode(frame, coupling, edit run)
  expect run.bytes == frames.encode(frame, coupling, settings)
}
