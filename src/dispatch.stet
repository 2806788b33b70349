// Makes the changes that connections ask for.
import server/rules
import ./refusal { Refusal }
import ./state { database, State }

// Runs `apply` on a draft of the state, and returns once its edits are on disk.
pub fn change<T: Copy + Owned>(apply: pure fn(edit State) -> T fails Refusal uses nothing) -> T {
  database.change(rules.no_caller(), (state, _) => apply(edit state))
}
