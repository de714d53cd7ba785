// Who is calling, and which rows they may reach. A statement takes each table from one of these
// functions, and the library adds the owner's condition, so a handler can't forget it.

import keys
import sql
import server/auth { Owner }
import server/http { Staff }
import server/row_ids { Id }
import server/tables

// ## Callers

// In order of rank, since the library knows a role by its number.
pub type Role = member | staff

// The staff share one token, which is a setting.
pub fn sign_in(request: http.SignInRequest, staff_token: keys.Key) -> auth.SignIn<Text> {
  proof = auth.verify_key("STAFF_TOKEN", request.bearer(), staff_token) catch e {
    return auth.key_unavailable(e)
  }

  auth.by_proof(proof, Int(Role.staff))
}

// ## Tables

pub type Members {}

Members is tables.OfMember {
  name = "member"
  member_column = "id"
}

pub Members is row_ids.Table {
  Key = Int
  fn column() -> row_ids.Column { Members.whole().ids_in("id") }
}

pub type Bills {}

Bills is tables.OfMember {
  name = "bill"
  member_column = "member_id"
  fixed = ["original_on"]
}

// ## A member's own rows

pub fn own_row(member: Owner) -> sql.Writable<Members> { Members.writable(member) }

pub fn own_bills(member: Owner) -> sql.Writable<Bills> { Bills.writable(member) }

// ## Staff

// Staff may act for any member.
pub fn member_for_staff(staff: Staff<Text>, id: Id<Members>) -> Owner {
  http.owner_for(staff, "{id.value}")
}

pub fn all_members(staff: Staff<Text>) -> sql.Writable<Members, sql.Everyone> {
  Members.whole().for_staff(staff)
}
