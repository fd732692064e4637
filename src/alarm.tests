import sim

type Millis = Int where 0 <= it <= 6000

// Returns what's printed for a forecast and some work that take so long, with 3 s of patience.
fn warnings_for(forecast_time: Duration, own_warning: Text?, work_time: Duration) -> List<Text> {
  answer = warn_if_slow(
    3s,
    "slow",
    () => {
      _ = tasks.sleep(forecast_time)
      own_warning
    },
    () => {
      _ = tasks.sleep(work_time)
      42
    },
  )

  expect answer == 42
  Stderr.write.calls.map(call => call.args.bytes.utf8_lossy())
}

test "there's one warning if the time adds up to too much, and the work is never held up" (
  first: Millis,
  second: Millis,
) {
  sim.set_max_delay(0ms)
  began = Clock.monotonic()
  warnings = warnings_for(1ms * first, none, 1ms * second)
  expect Clock.monotonic() - began == 1ms * (first + second)
  if first + second < 3000 { expect warnings.is_empty() }
  if first + second > 3000 { expect warnings == ["inkorder: warning: slow\n"] }
}

test "a forecast's warning takes its place, however long the work goes on" {
  expect warnings_for(2s, "crowded", each(0s, 1h)) == ["inkorder: warning: crowded\n"]
}

test "a forecast that's slow itself still gives its warning" {
  expect warnings_for(4s, "crowded", 1h)
    == ["inkorder: warning: slow\n", "inkorder: warning: crowded\n"]
}

test "the warning never follows a forecast's, however the threads take turns" {
  warnings = simulate(only: [], () => warnings_for(3s, "crowded", 1s))
  expect warnings.size <= 2 and warnings.last() == "inkorder: warning: crowded\n"
}
