// Staff correct a member's name or address.
import error
import json { Json }
import sql { Row }
import server/db { Tx }
import server/http { Staff }
import server/row_ids { Id }
import server/verbs { Verbs }
import ./access { Members }
import ./email { Email }
import ./members { MemberView, Name }
import ./sessions

pub fn add_routes(edit router: http.Router<Text>) { router.change("PATCH /members/:id", correct) }

// A field that's left out or null stays as it was.
data Correction is Json { name: Name?, email: Email? }

// The member's row has their term too. Saving this record can't change that.
data Contact is Row { id: Id<Members>, name: Text, email: Email }

pub fn correct(staff: Staff<Text>, edit tx: Tx, id: Id<Members>, sent: Correction) -> MemberView {
  error.check(sent.name is not none or sent.email is not none, "give a name, an email or both")

  member = access.member_for_staff(staff, id)
  stored = error.found(tx.find<Contact>(access.own_row(member), id))
  corrected = Contact {
    id: stored.id,
    name: sent.name else stored.name,
    email: sent.email else stored.email,
  }

  if corrected.email != stored.email {
    if is_taken(staff, edit tx, corrected.email) { fail members.email_taken() }

    // Whoever has the old address may not be the member.
    sessions.sign_out(edit tx, member, stored.email)
  }

  tx.save(access.own_row(member), stored, corrected)
  members.view(edit tx, member)
}

fn is_taken(staff: Staff<Text>, edit tx: Tx, email: Email) -> Bool {
  tx.one<Int>("select id from {access.all_members(staff)} where email = {email}") is not none
}
