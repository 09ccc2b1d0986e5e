// Who did something, and when.
import json { Json }
import unicode
import server/saved_state { Tx }

// `by` is a staff id.
pub data Stamp { by: Text, at: Moment }
pub Stamp is Json

pub fn of(tx: Tx) -> Stamp { Stamp { by: tx.user_id, at: tx.now } }

// Whether it has this change's caller and time. The rules check `of` with this, so it's written
// apart.
pub fn Stamp.is_made_in(self, tx: Tx) -> Bool { @by == tx.user_id and @at == tx.now }

pub type Reason = Text
  where not unicode.trim(it).is_empty() and it.char_count() <= 1_000,
    "must be 1 to 1,000 characters"

// The mark on an entry that was a mistake. The entry stays in the book, but no longer counts.
pub data Voiding { stamp: Stamp, reason: Reason }

pub data VoidRequest { reason: Reason }
pub VoidRequest is Json

pub data VoidingView { by: Text, at: Moment, reason: Text }
pub VoidingView is Json

pub fn Voiding.view(self) -> VoidingView {
  VoidingView { by: @stamp.by, at: @stamp.at, reason: @reason }
}

// Whether clients are told who voided an entry, when and why, or else that it isn't void.
pub spec fn shows(view: VoidingView?, mark: Voiding?) -> Bool {
  match (view, mark) {
    (some(shown), some(saved)) =>
      shown.by == saved.stamp.by and shown.at == saved.stamp.at and shown.reason == saved.reason
    (none, none) => true
    _ => false
  }
}
