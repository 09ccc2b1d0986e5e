// Who did something, and when.
import json { Json }
import server/saved_state { Tx }

// `by` is a staff id.
pub data Stamp { by: Text, at: Moment }
pub Stamp is Json

pub fn of(tx: Tx) -> Stamp { Stamp { by: tx.user_id, at: tx.now } }
