// Staff correct a member's name or address.
import error
import json { Json }
import sql { Row }
import server/auth { Owner }
import server/db { Db, Tx }
import server/http { Staff }
import server/row_ids { Id }
import server/verbs { Verbs }
import ./access { Members }
import ./email { Email }
import ./members { MemberView, Name }
import ./sessions

pub fn add_routes(edit router: http.Router<Text>) { router.change("PATCH /members/:id", correct) }

// A field that's left out or null stays as it was.
data Correction is Json { name: Name?, email: Email? }

// The member's row has their term too. Saving this record can't change that.
data Contact is Row { id: Id<Members>, name: Text, email: Email }

pub fn correct(staff: Staff<Text>, edit tx: Tx, id: Id<Members>, sent: Correction) -> MemberView {
  claim before access.member_for_staff(_, asked) { asked == id }

  // It writes the member's name and address, signs them out, and writes nothing else.
  claim never uses Db.write except [save_contact, sessions.sign_out]
  claim before save_contact(_, changed, was, now) {
    (any access.member_for_staff(_, _) returned found { identical(changed, found) })
      and last find_contact(_, _, _) returned found_row
      and was == found_row
      and now.id == was.id
      and now.name == (sent.name else was.name)
      and now.email == (sent.email else was.email)
  }

  // A new address is nobody else's, and whoever had the old one can't go on as the member.
  claim before save_contact(_, changed, was, now) {
    now.email == was.email
      or ((any is_taken(_, _, asked) returned false { asked == now.email })
        and any sessions.sign_out(_, ended, address) returned _ {
          identical(ended, changed) and address == was.email
        })
  }

  // Nobody is signed out, or told that an address is taken, unless the address is a new one.
  claim after find_contact(_, _, _) returned was {
    if (sent.email else was.email) == was.email {
      sessions.sign_out never called and is_taken never called and save_contact called
    }
  }

  claim if is_taken returned true {
    sessions.sign_out never called
      and save_contact never called
      and fails error.Error(refusal)
      and refusal.status == 409
      and refusal.code == "email_taken"
  }

  // Any other correction that has a field goes ahead, and it's only reported as done once it's
  // saved.
  claim (find_contact called) == (sent.name is not none or sent.email is not none)
  claim after find_contact(_, _, _) returned _ { is_taken called or save_contact called }
  claim after is_taken(_, _, _) returned false { sessions.sign_out called }
  claim after sessions.sign_out(_, _, _) returned _ { save_contact called }
  claim before members.view(_, shown) {
    any save_contact(_, changed, _, _) returned _ { identical(shown, changed) }
  }

  claim if succeeds {
    last members.view(_, _) returned shown and identical(result, shown)
  }

  error.check(sent.name is not none or sent.email is not none, "give a name, an email or both")

  member = access.member_for_staff(staff, id)
  stored = find_contact(edit tx, member, id)
  corrected = Contact {
    id: stored.id,
    name: sent.name else stored.name,
    email: sent.email else stored.email,
  }

  if corrected.email != stored.email {
    if is_taken(staff, edit tx, corrected.email) { fail members.email_taken() }

    // Whoever has the old address may not be the member.
    sessions.sign_out(edit tx, member, stored.email)
  }

  save_contact(edit tx, member, stored, corrected)
  members.view(edit tx, member)
}

fn find_contact(edit tx: Tx, member: Owner, id: Id<Members>) -> Contact {
  error.found(tx.find<Contact>(access.own_row(member), id))
}

fn save_contact(edit tx: Tx, member: Owner, stored: Contact, corrected: Contact) {
  tx.save(access.own_row(member), stored, corrected)
}

fn is_taken(staff: Staff<Text>, edit tx: Tx, email: Email) -> Bool {
  tx.one<Int>("select id from {access.all_members(staff)} where email = {email}") is not none
}
