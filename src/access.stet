// Who may do what. All staff may read the whole book.
import error
import server/http { Staff }
import server/members
import server/saved_state { Tx }
import server/verbs
import ./breakdown { Breakdown }

const owner_rank = 2  // `Owner` needs a plain number, and can't read it from the table.

// `rank` is the role that server/members stores. A higher one includes those below it. Owners
// have `owner.rank` or more, as `next_owner_rank` explains.
pub table Role | rank: Int {
  butcher      | 0
  manager      | 1
  owner        | owner_rank
}

// The checks and the rules compare the same ranks, so only this would notice two that were equal.
claim 0 <= Role.butcher.rank < Role.manager.rank < Role.owner.rank

// A `SignedIn` caller always passes. This is for the proofs of `State.rules`, which can't see that.
pub fn check_signed_in(tx: Tx) {
  claim succeeds == (tx.user_id != "")

  if tx.user_id == "" {
    fail error.other("this change has to be made for its caller")
  }
}

// A manager's routes take a `Staff` caller, which turns a butcher away before the body is read.
// They call this in their change too, since that's where the proofs of `State.rules` can see it.
pub fn check_manager(tx: Tx) {
  claim succeeds == (tx.role >= Role.manager.rank)

  if tx.role < Role.manager.rank { fail error.forbidden("only a manager can do this") }
}

// `code` is "" for the usual one.
fn check_owner(rank: Int, refusal: Literal, code: Literal = "") {
  claim succeeds == (rank >= Role.owner.rank)

  if rank < Role.owner.rank { fail error.forbidden("{refusal}", code: "{code}") }
}

const staff_refusal: Literal = "only the owner can manage staff"

// A manager who could add accounts could approve their own breakdown from a second one. The claims
// in main.stet make each change to staff call this first.
pub fn check_may_manage_staff(tx: Tx) {
  claim succeeds == (tx.role >= Role.owner.rank)

  check_owner(tx.role, staff_refusal)
}

// A route calls this before it hashes a password for staff, so that only an owner sets off that
// work.
pub fn check_may_hash_password(caller: Staff<Text>) { check_owner(caller.role, staff_refusal) }

pub spec fn is_below_owner(rank: Int) -> Bool { rank < Role.owner.rank }

// A caller that turns away all other staff before the body is read, with "this isn't allowed". Use
// it for an owner's route. The routes in staff.stet take a `Staff` caller instead, because a
// manager there is told of a bad body first, and then gets `staff_refusal`.
pub type Owner = verbs.HasRole<Text, owner_rank>

// A manager who could raise the shop's waste limit could keep any loss from being a big one.
pub fn check_may_set_limit(tx: Tx) {
  claim succeeds == (tx.role >= Role.owner.rank)

  check_owner(tx.role, "only the owner can set the waste limit")
}

pub fn check_may_approve(tx: Tx, entry: Breakdown) {
  claim succeeds == (tx.role >= Role.manager.rank and tx.user_id != entry.submitted.by)

  check_manager(tx)
  if tx.user_id == entry.submitted.by {
    fail error.forbidden("another manager has to approve your breakdown", code: "own_breakdown")
  }
}

// If its author could void an open breakdown, they could send kinder weights in its place, and no
// second person would ever look at the loss.
pub fn check_may_void_breakdown(tx: Tx, entry: Breakdown) {
  spec is_own_open = entry.status() is :open and tx.user_id == entry.submitted.by
  claim succeeds == (tx.role >= Role.manager.rank and not is_own_open)

  check_manager(tx)
  if entry.status() is :open and tx.user_id == entry.submitted.by {
    fail error.forbidden("another manager has to void your open breakdown", code: "own_breakdown")
  }
}

// After a big loss, voiding a carcass or changing its weight or cost could take that loss out of
// the reports, and the book can't tell that from an honest typo.
pub fn check_may_void_or_change_figures(tx: Tx, had_big_loss: Bool) {
  claim succeeds == (tx.role >= Role.owner.rank or not had_big_loss)

  if had_big_loss {
    check_owner(
      tx.role,
      "this carcass had a breakdown that needed approval, so ask the owner to void it or to change its weight or cost",
      code: "owner_only",
    )
  }
}

// server/members only lets someone change an account of a lower rank. So a new owner ranks above
// everyone, and can shut out a thief who has taken over an earlier owner's account.
pub fn next_owner_rank(staff: [members.Member]) -> Int {
  claim result >= Role.owner.rank
  claim every member in staff { member.role < result }

  var rank = Role.owner.rank
  for member in staff { rank = max(rank, member.role + 1) }
  rank
}

pub fn role_of(member: members.Member) -> Role {
  Role.all.last_where(role => role.rank <= member.role) else panic("a rank is never negative")
}
