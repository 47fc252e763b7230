// Who may do what. A server holds one workshop, and a handler's first parameter names the least
// role that may call it.
import error
import server/http
import server/members { Member }
import server/saved_state { Tx }
import server/verbs
import ./piece { Piece }

// Anyone may join, but a newcomer sees nothing until the master lets them in.
pub const newcomer_role = 0
pub const worker_role = 1

// Every role from this one up is a master's, and is also their rank. `members.as_staff` lets a
// master dismiss, or set the password of, only someone whose role is lower.
pub const master_role = 2

pub fn next_master_role(everyone: [Member]) -> Int {
  claim result >= master_role
  claim every member in everyone { member.role < result }

  var role = master_role
  for member in everyone { role = max(role, member.role + 1) }
  role
}

// A weaver, a sewer or the master. They all see everything in the workshop.
pub type Worker = verbs.HasRole<Text, worker_role>
pub type Master = http.Staff<Text>

pub fn role_name(role: Int) -> Text {
  if role >= master_role { "master" } else if role >= worker_role { "worker" } else { "newcomer" }
}

pub fn is_master(tx: Tx) -> Bool { tx.role >= master_role }

// A route that takes a `Master` or a `Worker` has checked these already, but the proofs of
// `State.rules` only see what's checked inside the change.
pub fn check_is_master(tx: Tx) {
  if not is_master(tx) { fail error.forbidden() }
}

pub fn check_is_worker(tx: Tx) {
  if tx.role < worker_role { fail error.forbidden() }
}

pub fn check_is_weaver(tx: Tx, piece: Piece) {
  if piece.weaver.id != tx.user_id {
    fail error.forbidden("That's another weaver's strip.", code: "not_your_strip")
  }
}
