// Who is calling, and which rows they may reach. A statement takes each table from one of these
// functions, and the library adds the owner's condition, so a handler can't forget it.

import codec
import error
import keys
import sql { Row }
import server/auth { Owner }
import server/db { Tx }
import server/http { SignedIn, Staff }
import server/owned
import server/row_ids { Id }
import server/tables
import server/verbs
import ./calendar { Freeze }
import ./email { Email }

// ## Callers

// In order of rank, since the library knows a role by its number.
pub type Role = member | staff

data Session is Row { member_id: Int }

// The staff share one token, which is a setting. A member's is stored, as its hash.
pub fn sign_in(request: http.SignInRequest, staff_token: keys.Key) -> auth.SignIn<Text> {
  proof = auth.verify_key("STAFF_TOKEN", request.bearer(), staff_token) catch e {
    return auth.key_unavailable(e)
  }

  if proof is not none { return auth.by_proof(proof, Int(Role.staff)) }

  // A member is known by their id. It's followed by their token's hash, for `Member.admit`.
  auth.by_hash_with_id(
    request.bearer(),
    hash => {
      session = Sessions.whole().find_by_token<Session>("token_hash", hash) else return :unknown
      :found("{session.member_id}:{codec.hex(hash)}", Int(Role.member))
    },
    caller => copy caller.cut(':').0,
  )
}

// A member who has confirmed their address. Staff are signed in too, but have no membership.
pub check Member { pub readonly owner: Owner }

pub Member is verbs.Caller<Text> {
  checks = ["member"]

  fn admit(take by: SignedIn<Text>, _given: (), edit tx: Tx) -> Member {
    if by.role != Int(Role.member) { fail error.forbidden("only a member can do that") }

    // `sign_in` ran before this transaction, and a new address may have ended the token since.
    hash = by.id.cut(':').1 else panic("a member is signed in with a hash")
    session = tx.one<Session>(
      "select member_id from {own_session(by.owner())} where token_hash = decode({hash}, 'hex')"
    )
    if session is none { fail error.new(401) }

    Member { owner: by.owner() }
  }
}

// ## Tables

pub type Members {}

Members is tables.OfMember {
  name = "member"
  member_column = "id"
}

pub Members is row_ids.Table {
  Key = Int
  fn column() -> row_ids.Column { Members.whole().ids_in("id") }
}

pub type Bills {}

Bills is tables.OfMember {
  name = "bill"
  member_column = "member_id"
  fixed = ["original_on"]
}

// "freeze" is a reserved word in Postgres.
pub type Freezes {}

Freezes is tables.OfMember {
  name = "freeze_period"
  member_column = "member_id"
}

pub type Renewals {}

Renewals is tables.OfMember {
  name = "renewal"
  member_column = "member_id"
  fixed = ["months", "new_term_on", "starts_on", "original_ends_on"]
}

pub type Sessions {}

Sessions is tables.OfMember {
  name = "session"
  member_column = "member_id"
  shown_if = "session.expires_at > {sql.now}"
}

// ## Confirming an address
// Nobody is signed in yet, so package.stet lets only sessions.stet call these.

data Enrolled is Row { id: Int }

pub fn is_enrolled(address: Str) -> Bool {
  Members.whole().any_owner_lookup<Enrolled>("email", address) is not none
}

pub fn member_by_confirmed_email(edit tx: Tx, email: Email) -> Owner? {
  owned.owner_by_row_in(edit tx, Members.whole(), "email", email)
}

// It includes one that has expired, so that a new one can replace it.
pub fn own_session(member: Owner) -> sql.Writable<Sessions> {
  Sessions.writable(member, hidden: :included)
}

// ## A member's own rows

pub fn own_row(member: Owner) -> sql.Writable<Members> { Members.writable(member) }

pub fn own_bills(member: Owner) -> sql.Writable<Bills> { Bills.writable(member) }

pub fn own_freezes(member: Owner) -> sql.Writable<Freezes> { Freezes.writable(member) }

pub fn own_renewals(member: Owner) -> sql.Writable<Renewals> { Renewals.writable(member) }

// ## Staff

// Staff may act for any member.
pub fn member_for_staff(staff: Staff<Text>, id: Id<Members>) -> Owner {
  http.owner_for(staff, "{id.value}")
}

pub fn member_with_freeze(_staff: Staff<Text>, edit tx: Tx, id: Int) -> Owner? {
  owned.owner_by_row_in(edit tx, Freezes.whole(), "id", id)
}

pub fn member_with_renewal(_staff: Staff<Text>, edit tx: Tx, id: Int) -> Owner? {
  owned.owner_by_row_in(edit tx, Renewals.whole(), "id", id)
}

pub fn all_members(staff: Staff<Text>) -> sql.Writable<Members, sql.Everyone> {
  Members.whole().for_staff(staff)
}

pub data FreezeOfMember is Row { id: Int, member_id: Int, name: Text, email: Email, freeze: Freeze }

pub fn all_freezes(staff: Staff<Text>) -> sql.Rows<FreezeOfMember> {
  """
    select freeze_period.id, member_id, name, email, freeze_period.starts_on, freeze_period.ends_on
    from {Freezes.whole().for_staff(staff)} join {all_members(staff)} on member.id = member_id
    """
}
