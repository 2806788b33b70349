// Why a request was refused. The client gets "ERR" and the case's name, and nothing has changed.
pub type Refusal =
  | unknown_command  // The line isn't a command.
  | bad_arguments    // An argument is missing, malformed or out of range.
  | not_signed_in    // The first line wasn't HELLO with a valid token.
  | try_later        // This address has sent too many wrong tokens.
  | leads_only       // Only a lead may do that.
  | duplicate_item   // The rack already has an item with that name.
  | too_many_items   // The rack would have more than `rack.max_jobs` items.
  | too_late         // A job in progress would have a heavier item unmounted below it.
  | too_close        // A correction would make two jobs in progress overlap or touch.
  | no_such_rack     // That rack has no items, and isn't paused.
  | no_such_item     // The rack has no item with that name.
  | not_yours        // The technician doesn't hold that job, or didn't park it.
  | not_accepted     // A job has to be accepted before it's reported mounted.
  | in_progress      // A job that's held can't be removed, lose a unit or be parked by another.
  | not_in_progress  // Nobody holds the job, so it can't be recalled.
  | not_theirs       // The job that RECALL is for, or each pause of the rack, is someone else's.
  | already_mounted  // A job that's mounted can't be parked.
  | not_parked       // The job isn't parked, so it can't be unparked.
  | not_paused       // The rack isn't paused, so it can't be resumed.
