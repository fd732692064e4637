// Warns when some work is taking long. The work may compute without ever waiting, so the time is
// kept on another thread. The work stays on this one, since `cores.compute` would run its parallel
// loops on a single core.
import cores
import io
import tasks

fn warn(warning: Str) { io.print_error("inkorder: warning: {warning}") }

const turned_off = tasks.Notify.new()

type Switch { is_on: Bool = true }

fn Switch.is_off(self) -> Bool { not @is_on }

fn Switch.turn_off(edit self) {
  @is_on = false
  turned_off.wake_all()
}

fn Switch.ring(self, warning: Str) {
  if @is_on { warn(warning) }
}

locked port Alarm = Switch { is_off, turn_off, ring }
locked port Timers = cores.Crew<Duration>

// Calls `forecast` and then `work`, and prints the warning if together they take longer than
// `patience`. If the forecast returns a warning of its own, that's printed instead.
pub inline fn warn_if_slow<R: Copy + Owned>(
  patience: Duration,
  warning: Str,
  forecast: concurrent fn() -> Text?,
  work: concurrent fn() -> R,
) -> R {
  with Alarm = Switch {}, Timers = cores.Crew<Duration>.new(1) {
    cores.with_threads(
      Timers,
      () => {
        if not Timers.start(patience) { panic("a new crew has room for one") }
        if forecast() is some(own_warning) {
          Alarm.turn_off()
          warn(own_warning)
        }

        result = work()
        Alarm.turn_off()
        result
      },
      limit => {
        _ = turned_off.wait_until(limit, () => Alarm.is_off())
        Alarm.ring(warning)
      },
    )
  }
}
