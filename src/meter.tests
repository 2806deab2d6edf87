import sim
import system { FakeLog }
import tasks

test "progress is logged once a second" with Log = FakeLog.new() {
  sim.set_max_delay(0ms)
  var meter = Meter.start(:searching, 1, 9)
  for _ in 0..7 {
    _ = tasks.sleep(400ms)
    meter.advance(20_000, entries: 1)
  }

  expect Log.lines == [
    "info: explaining stage=searching worker=1 reached=3 of=9 steps=60000",
    "info: explaining stage=searching worker=1 reached=6 of=9 steps=120000",
  ]
}
