// The stored data, and the rules that every change to it has to follow.
import server/saved_state { Tx }
import server/store
import ./gauge { Gauge, Name }
import ./river { Reach, River }

const max_gauges = 1_000
const max_reaches = 2_000

pub type TravelMinutes = Int where 1 <= it <= 43_200  // 30 days

pub type State {
  pub gauges: store.Table<Name, Gauge> = store.Table(),
  pub reaches: store.Table<(Name, Name), TravelMinutes> = store.Table(),  // by upper and lower end
}

pub State is store.Tables

pub const database = saved_state.Database<State>.new()

// The river, with its gauges numbered in the order of their names. It's none if there's a loop.
pub fn State.river(self) -> River? {
  var positions = Map<Text, Size>()
  for position, name in @gauges.all().keys() { positions[name] = position }

  var reaches = List<Reach>()
  for ((from, to), minutes) in @reaches.all().to_list() {
    reaches.push(Reach {
      from: positions.get(from) else panic("a reach starts at a gauge"),
      to: positions.get(to) else panic("a reach ends at a gauge"),
      time: 1m * minutes,
    })
  }

  River.of(@gauges.size(), reaches)
}

pub State is saved_state.Stored {
  // A request may break a rule that has a message, and then gets 409. Only a bug breaks the others.
  fn rules(before: State, after: State, edit tx: Tx) {
    // A new table won't compile until it's listed here. Give it a rule, or write `name: _`.
    State { gauges, reaches } = after

    tx.guard_rule(
      "the river is within its quotas",
      gauges.size() <= max_gauges and reaches.size() <= max_reaches,
      message: "There are too many gauges or reaches.",
    )

    no_new_reach = reaches.all_changes(before.reaches, (_, was, _) => was is not none)
    tx.guard_rule(
      "water never flows in a loop",
      no_new_reach or after.river() is not none,
      message: "That would make water flow in a loop.",
    )
  }
}
