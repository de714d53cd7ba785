// Staff correct a member's name.
import error
import json { Json }
import sql { Row }
import server/db { Tx }
import server/http { Staff }
import server/row_ids { Id }
import server/verbs { Verbs }
import ./access { Members }
import ./members { MemberView, Name }

pub fn add_routes(edit router: http.Router<Text>) { router.change("PATCH /members/:id", correct) }

// A field that's left out or null stays as it was.
data Correction is Json { name: Name? }

// The member's row has their term too. Saving this record can't change that.
data Contact is Row { id: Id<Members>, name: Text }

pub fn correct(staff: Staff<Text>, edit tx: Tx, id: Id<Members>, sent: Correction) -> MemberView {
  name = sent.name else fail error.bad_request("give a name")

  member = access.member_for_staff(staff, id)
  stored = error.found(tx.find<Contact>(access.own_row(member), id))
  tx.save(access.own_row(member), stored, Contact { id: stored.id, name })
  members.view(edit tx, member)
}
