// Sends several calls at the same moment.
import sim
import tasks
import server/scenarios { Call, Reply }

// How many milliseconds late someone is. A call takes about eight, so they still overlap.
pub type Lag = Int where 0 <= it <= 3

// Sends the calls together. A scene is too long for `simulate` to try many orders of it, but it
// tries new ones for each input, so a test generates its lags.
pub fn race(calls: [Call], lags: [Lag]) -> List<Reply> {
  simulate(only: [], () => tasks.map_index(calls.size, i => {
    sim.sleep(1ms * lags[i])
    calls[i].send()
  }))
}
