// The stored data, and the rules that every change to it has to follow.
import server/saved_state { Tx }
import server/store
import ./gauge { Gauge, Name }

const max_gauges = 1_000

pub type State { pub gauges: store.Table<Name, Gauge> = store.Table() }
pub State is store.Tables

pub const database = saved_state.Database<State>.new()

pub State is saved_state.Stored {
  fn rules(_before: State, after: State, edit tx: Tx) {
    // A new table won't compile until it's listed here. Give it a rule, or write `name: _`.
    State { gauges } = after

    tx.guard_rule(
      "the gauges are within their quota",
      gauges.size() <= max_gauges,
      message: "There are too many gauges.",
    )
  }
}
