// How Ctrl-C, SIGTERM or SIGHUP ends a run.
//
// 1. While the header and the survey are read there are no unfinished files, so a signal ends the
//    program at once.
// 2. The outputs are written inside `until_signal`, where a signal cancels the work. That's noticed
//    in any wait for input or output, at any point in the planning of a strip (Planner.next), and
//    in `give_way`, which other slow work calls.
// 3. The work then fails, which removes its unfinished files, however long that takes.
// 4. But two files that are both finished have to be put in place together. So they're saved inside
//    `holding_cancel`, and only the part that's inside `allowing_cancel` can be stopped.
// 5. Either way, the program ends by the signal that it received.
import io
import sockets
import tasks { StopReport }

// The work was canceled. Callers of `until_signal` see no other sign of that.
pub type Stopped {}

// If the work fails after a signal, the program ends by that signal in place of its exit code.
pub fn until_signal<E>(work: fn() fails E | io.Error | StopReport) {
  (_, received) = sockets.until_signal([:int, :term, :hup], forever, () => with_one_stop(work))
  if received is some(signal) and signal is not :pipe { Signals.exit_with_signal(signal) }
}

// A canceled wait and a canceled strip each fail in their own way.
fn with_one_stop<E>(work: fn() fails E | io.Error | StopReport) {
  work() catch failure {
    match failure {
      io.Error { reason: :canceled, .. } => fail Stopped {}
      StopReport { reason: :canceled | :shutdown, .. } => fail Stopped {}
      else => fail failure
    }
  }
}

pub fn give_way() {
  if not tasks.yield_now() { fail Stopped {} }
}

const canceled = tasks.Notify.new()

// Runs `work` to its end. If the caller is canceled meanwhile, that only wakes `canceled`.
pub fn holding_cancel<E>(work: fn(tasks.Watch) fails E) {
  canceled.watch(
    held => tasks.cancel_when(
      () => tasks.uncanceled(forever, () => work(held)),
      () => {
        // The work can't see a cancel, so this task watches for one: nothing else ends an endless
        // sleep. It's also canceled when the work ends, and then nobody is left to wake.
        _ = tasks.sleep(forever)
        canceled.wake_all()
      },
    )
  )
}

// Inside `holding_cancel`, lets a cancel stop this part of the work, even one that has already
// come.
pub fn allowing_cancel<E>(held: tasks.Watch, work: fn() fails E) {
  tasks.cancel_on_wake(canceled, () => {
    if held.was_woken() { fail Stopped {} }
    work()
  })
}
