// After SIGTERM, running attempts may finish, and every other peer is told `stopping`. The three
// functions here see to that. The exception is a session that hasn't yet said what it wants, which
// the listener ends itself with `:draining`.
//
// `listener.is_draining` would say the same as `is_stopping`, since there's no `shutdown_delay`.
import shared_state
import server/listener
import ./messages { Farewell, JobId }
import ./relay { Hub }

// Sends away the waiting callers and idle converters. It has to be called each second, since
// converters go on finishing their steps, and requests go on arriving.
pub fn sweep() {
  if listener.is_stopping() {
    shared_state.change(Hub, (relay, tx) => relay.wind_down(edit tx))
  }
}

// A retried job can't be left to the next sweep, since it could start again on a free converter
// before then.
pub fn forbids_retry(job: JobId) -> Bool {
  listener.is_stopping() and shared_state.read(Hub, relay => relay.retried_at(job) is not none)
}

// A request may be refused between two sweeps, perhaps only because the first sent its converters
// away. `no-chain` would then tell its caller that the document can't be converted. So whatever
// kept it from starting, its farewell becomes `stopping`.
pub fn amend(farewell: Farewell) -> Farewell {
  claim if result is :error(:no_chain | :busy | :full) { last listener.is_stopping returned false }
  claim result == farewell or (result is :error(:stopping) and listener.is_stopping returned true)

  if farewell is :error(:no_chain | :busy | :full) and listener.is_stopping() {
    return :error(:stopping)
  }

  farewell
}
