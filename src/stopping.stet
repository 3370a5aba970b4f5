// Lets Ctrl-C, `kill` and the like stop a save only where that leaves the files whole.
//
// `sockets.until_signal` won't do, since a second Ctrl-C ends the program wherever it is.
import sockets { SignalQueue }
import unix { SignalKind }

const stop_signals: [SignalKind] = [:int, :term, :hup, :quit, :xcpu]

// The program should now end by this signal.
pub data Stopped { signal: SignalKind }

// Holds back those signals during `work`, which should `check` for them often. One that comes after
// its last check stops the program once it's done, or has failed.
pub fn holding_signals<E>(work: fn(SignalQueue) fails E | Stopped) {
  sockets.receive_signals(heeded_signals(), signals => {
    work(signals) catch failure {
      check(signals)
      fail failure
    }

    check(signals)
  })
}

// Fails if a signal has come, or comes within `wait`.
pub fn check(signals: SignalQueue, wait: Duration = 0s) {
  if signals.next(wait) is some(signal) { fail Stopped { signal } }
}

// Leaves out any that the program was started to ignore, as a script's background job ignores
// Ctrl-C. `receive_signals` would catch them, and only `Signals.catch` says which they are.
fn heeded_signals() -> List<SignalKind> {
  :held(level, heeded) = Signals.catch(stop_signals, false, 5000) else return stop_signals
  if Signals.release(level, false) is some(signal) { fail Stopped { signal } }
  heeded
}
