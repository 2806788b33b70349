// The saved state: every rack, and the line that their jobs share. A change runs on a draft that's
// discarded if it fails, so a method doesn't have to undo its earlier edits.
import server/saved_state
import server/store
import ./gear { Item, Name }
import ./rack { Rack }

pub type State { racks: store.Table<Name, Rack> = store.Table(), next_place: Int = 0 }

pub State is store.Tables

pub State is saved_state.Stored {
  // The rules are about one rack at a time, so they're claims in rack.stet.
  fn rules(_before: State, _after: State, edit _tx: saved_state.Tx) {}
}

pub const database = saved_state.Database<State>.new()

// Adds the items to a rack, which may be new, and puts them at the end of the line in this order.
pub fn State.plan(edit self, rack_name: Name, items: [Item]) {
  var rack = @racks.get(rack_name) else Rack.new()
  for item in items {
    rack.plan(item, @next_place)
    @next_place += 1
  }

  @racks.put(rack_name, rack)
}
