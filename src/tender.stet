// A tender as it's saved. Its bill and its dry runs are in tables of their own.
import server/saved_state { Tx }

pub type Title = Text where not it.is_blank() and it.size <= 200, "must have 1 to 200 bytes"

// Who did something, and when. The name is copied, so that it outlasts their account.
pub data Signature { by: Text, at: Moment }

pub fn Signature.of(tx: Tx) -> Signature {
  member = tx.members.get(tx.user_id) else panic("only a signed-in member signs anything")
  Signature { by: member.name, at: tx.now }
}

pub data Acceptance { dry_run: Text, signed: Signature }

// `revision` counts the changes to its bill, and is 0 until one is uploaded.
pub data Tender {
  title: Title,
  created_at: Moment,
  revision: Int = 0,
  accepted: Acceptance? = none,
}

pub fn Tender.has_accepted(self, run_id: Str) -> Bool {
  @accepted is some(accepted) and accepted.dry_run == run_id
}
