import sim
import system { FakeLog }
import tasks
import ./shares { Share }

test "time goes to the phase it was spent in, and progress is logged once a second"
    with Log = FakeLog.new() {
  sim.set_max_delay(0ms)
  idle = Replay.new(Share { worker: 1, depth: 1 })
  var progress = AuditProgress.start(9)
  for (phase, time) in [(Phase.replaying, 600ms), (Phase.hashing, 500ms), (Phase.waiting, 20ms)] {
    progress.enter(phase)
    _ = tasks.sleep(time)
    progress.log_if_due(idle)
  }

  progress.finish(idle)
  counts = "worker=1 read=0 of=9 applied=0"
  expect Log.lines == [
    "info: worker progress {counts} replaying_ms=600 hashing_ms=500 waiting_ms=0",
    "info: worker finished {counts} replaying_ms=600 hashing_ms=500 waiting_ms=20",
  ]
}

test "progress in explaining is logged once a second" with Log = FakeLog.new() {
  sim.set_max_delay(0ms)
  var progress = ExplainProgress.start(:searching, 1, 9)
  for _ in 0..7 {
    _ = tasks.sleep(400ms)
    progress.advance(20_000, entries: 1)
  }

  expect Log.lines == [
    "info: explaining stage=searching worker=1 reached=3 of=9 steps=60000",
    "info: explaining stage=searching worker=1 reached=6 of=9 steps=120000",
  ]
}
