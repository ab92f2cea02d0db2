// Lets work that has something to clean up survive Ctrl-C, SIGTERM or SIGHUP until it has done so.
//
// 1. The signal is caught, and cancels the work's task.
// 2. The work notices that at its next wait, or at `stop_if_signaled`, and fails.
// 3. It cleans up on its way out, as after any other failure.
// 4. That failure is dropped, and the program ends by the signal.
//
// Outside `end_after_cleanup` nothing is caught, so a signal ends the program at once.
import sockets { SignalQueue }
import tasks
import unix { SignalKind }

// SIGTERM and SIGHUP end the program after this long, even if it's still working.
const grace = 30s

// How work fails when it finds that a signal has come.
pub data Interrupted {}

// Work that seldom waits has to call this between its steps, or it wouldn't notice a signal.
pub fn stop_if_signaled() {
  if not tasks.yield_now() { fail Interrupted {} }
}

// A press of Ctrl-C is queued, and takes a moment to cancel the task. This sees it at once.
pub type Watch { presses: read SignalQueue, was_signaled: Bool = false }

// Call this just before a step that can't be undone.
pub fn Watch.stop_if_signaled(edit self) {
  if @is_signaled() { fail Interrupted {} }
}

// Looking at the queue uses up the press, so the answer is remembered.
fn Watch.is_signaled(edit self) -> Bool {
  @was_signaled = @was_signaled or tasks.is_canceled() or @presses.next(wait: 0s) is not none
  @was_signaled
}

// Runs `work`. If a signal comes, this ends the program once the work has returned or failed.
pub fn end_after_cleanup<E>(work: fn(edit Watch) fails E) {
  // `until_signal` would end the program at a second Ctrl-C. So that goes to a queue instead, where
  // any number of presses do no more than one.
  (was_signaled, term_or_hup) = sockets.until_signal([:term, :hup], grace, () => {
    sockets.receive_signals(ctrl_c_unless_ignored(), presses => {
      tasks.cancel_when(() => is_signaled_during(work, presses), () => _ = presses.next())
    })
  })

  if term_or_hup is some(signal) { end_by(signal) }
  if was_signaled { end_by(:int) }
}

fn is_signaled_during<E>(work: fn(edit Watch) fails E, presses: SignalQueue) -> Bool {
  var watch = Watch { presses }
  work(edit watch) catch e {
    // After a signal, no failure is worth reporting.
    if not watch.is_signaled() { fail e }
  }

  watch.is_signaled()
}

// A queue would catch even a signal that was ignored at startup, as Ctrl-C is in a background job.
// `Signals.catch` leaves those out, so this catches Ctrl-C for an instant to see whether it does.
fn ctrl_c_unless_ignored() -> List<SignalKind> {
  // A press in that instant isn't dropped (`mutes`), and there's no failed work to end by it.
  :held(level, caught) = Signals.catch([:int], mutes: false, ms: grace.ms()) else return []
  if Signals.release(level, failed: false) is some(press) { end_by(press) }
  caught
}

fn end_by(signal: SignalKind) {
  // This returns. It only arranges for the next exit to be by the signal, as a shell expects.
  Signals.exit_with_signal(signal)
  tasks.quit(signal.exit_code())
}
