// The saved state: every rack, the line that their jobs share, and the rules for every change.
import server/saved_state
import server/store
import ./crew { Member }
import ./gear { Item, Name }
import ./job { Job, OfferWindow, Report, Stop }
import ./rack {
  covers, Holdup, is_as_reported, is_held, is_held_by, is_lapsed, is_parked_as, is_safe_to_offer,
  may_add, may_correct, may_park, may_report, may_unpark, only_item_changed,
  only_lapsed_offers_ended, only_offers_ended, only_pause_ended, only_pause_set, is_paused_by,
  only_status_changed, Rack,
}
import ./refusal { Refusal }

part state/indexes, state/reads, state/commands, state/lapses, state/terms

pub data Assignment { rack: Name, job: Job }

pub type State {
  racks: store.Table<Name, Rack, store.InMemory, RackIndexes> = store.Table(),
  next_place: Int = 0,
}

pub State is store.Tables

pub State is saved_state.Stored {
  // Every change that the server makes has to prove these, so they hold for all that's ever saved.
  // As claims on Rack, the names and places would be tested at each save, which is much slower.
  fn rules(before: State, after: State, edit _tx: saved_state.Tx) {
    proved require if before.is_valid() { after.is_valid() }
    proved require after.keeps_places(before)
    proved require after.keeps_figures(before) or after.only_corrects_one_item(before)
    proved require if before.is_valid() { after.starts_no_stopped_job(before) }
    proved require if before.is_valid() { after.keeps_held_units(before) }
  }
}

pub const database = saved_state.Database<State>.new()
