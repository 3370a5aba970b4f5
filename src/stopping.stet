// Lets Ctrl-C, `kill` and the like stop a save only where that leaves the files whole.
//
// `sockets.until_signal` won't do, since a second Ctrl-C ends the program wherever it is.
import sockets { SignalQueue }
import unix { SignalKind }

const stop_signals: [SignalKind] = [:int, :term, :hup, :quit, :xcpu]

// How long `Signals.catch` lets the program live after a signal. It only has to outlast the moment
// for which `heeded_signals` catches them.
const grace_ms = 5000

// The program should now end by this signal.
pub data Stopped { signal: SignalKind }

// Holds back those signals during `work`, which should `check` for them often. One that comes after
// its last check stops the program once it's done, or has failed.
pub fn holding_signals<E>(work: fn(SignalQueue) fails E | Stopped) {
  sockets.receive_signals(heeded_signals(), signals => {
    work(signals) catch failure {
      check(signals)
      fail failure
    }

    check(signals)
  })
}

// Fails if a signal has come, or comes within `wait`.
pub fn check(signals: SignalQueue, wait: Duration = 0s) {
  if signals.next(wait) is some(signal) { fail Stopped { signal } }
}

// Leaves out any that the program was started to ignore, as a script's background job ignores
// Ctrl-C. `receive_signals` would catch them, and only `Signals.catch` says which they are.
fn heeded_signals() -> List<SignalKind> {
  // This only asks, so it releases them at once. One that comes in between isn't muted, and stops
  // the run in the usual way.
  :held(level, heeded) =
    Signals.catch(stop_signals, mutes: false, ms: grace_ms) else return stop_signals
  if Signals.release(level, failed: false) is some(signal) { fail Stopped { signal } }
  heeded
}
