// Takes a radio's call, from its reading to the reply.
import ./gauge { Name, Reading }
import ./levels
import ./pacing { Instruction }
import ./state { State }

// `id` is the reading's, and has to sort after those of earlier ones. If the call is refused, the
// caller has to drop the change, since the reading is in it by then.
pub fn answer(
  edit state: State,
  name: Name,
  reading: Reading,
  id: Str,
  following: Int,
) -> Instruction {
  // The order matters twice over. `record` asks whether the radio had been silent, which it no
  // longer is once it has checked in. And `check_in` sets the pace by any rise that `record` has
  // just seen.
  claim before pacing.check_in(_, _, _, _) { levels.record returned _ }

  levels.record(edit state, name, reading, id)
  pacing.check_in(edit state, name, reading, following)
}
