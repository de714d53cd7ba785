// The routes for renewals, which are all for staff.
import error
import format
import json { Json }
import server/db { Tx }
import server/http { Created, Staff }
import server/row_ids { Id }
import server/verbs { Verbs }
import ./access { Members }
import ./day { Day }
import ./members { MemberView }
import ./membership { CantRenew, CantTakeBack, Membership, Months }
import ./memberships

pub fn add_routes(edit router: http.Router<Text>) {
  // They take as long as a change to a freeze does.
  router.with(http.Options { cpu: 2s }, changes => {
    changes.change("POST /members/:id/renewals", renew)
    changes.change("DELETE /renewals/:id", take_back)
  })
}

// ## Renewing

data NewRenewal is Json { months: Months, starts_on: Day? }

// With the member's `Id` in sight, the library would look that row up before it kept the reply for
// retries, which could take the commit past midnight. It needn't, as a member is never deleted.
data Renewed is Json { member: format.Flat<MemberView> }
Renewed is row_ids.Searchable { skip member }

fn renew(staff: Staff<Text>, edit tx: Tx, id: Id<Members>, new: NewRenewal) -> Created<Renewed> {
  claim before access.member_for_staff(_, asked) { asked == id }
  claim before memberships.update(_, changed, _, _) {
    any access.member_for_staff(_, _) returned found { identical(changed, found) }
  }

  claim before Membership.renew(_, months, starts_on, _) {
    months == new.months and starts_on == new.starts_on
  }

  // The route turns down nothing that's for the rules to decide, and hides none of their refusals.
  claim members.find_profile called
  claim after members.find_profile(_, _) returned _ { memberships.update called }
  claim if Membership.renew failed _ {
    fails error.Error(sent)
      and any Membership.renew(_, _, _, _) failed CantRenew(reason) {
        says_why_not_renewed(sent, reason)
      }
  }

  claim if succeeds {
    Membership.renew returned _ and any memberships.update(_, _, _, _) returned saved {
      members.shows(result.value.member.value, saved)
    }
  }

  member = access.member_for_staff(staff, id)

  // Nothing is read after the update, or a slow read could take the commit past midnight.
  profile = members.find_profile(edit tx, member)
  saved = memberships.update(edit tx, member, Day.today(), (membership, today) => {
    membership.renew(new.months, new.starts_on, today)
  }) catch CantRenew(reason) {
    fail not_renewed(reason)
  }

  Created(Renewed { member: format.Flat(members.view_of(profile, saved)) })
}

fn not_renewed(reason: CantRenew) -> error.Error {
  claim says_why_not_renewed(result, reason)

  match reason {
    :still_running => error.conflict(
      "the term isn't over, so leave out starts_on to extend it",
      code: "still_running",
    )
    :term_ended => error.conflict("the term is over, so give a starts_on", code: "term_ended")
    :too_soon => error.conflict("a new term can start today at the earliest", code: "too_soon")
    :too_long => error.conflict(
      "that would leave more than 120 billing dates to come, or end after 2999",
      code: "too_long",
    )
  }
}

// The codes are README.md's.
spec fn says_why_not_renewed(sent: error.Error, reason: CantRenew) -> Bool {
  sent.status == 409 and match reason {
    :still_running => sent.code == "still_running"
    :term_ended => sent.code == "term_ended"
    :too_soon => sent.code == "too_soon"
    :too_long => sent.code == "too_long"
  }
}

// ## Taking one back

fn take_back(staff: Staff<Text>, edit tx: Tx, id: Int) {
  claim before Membership.take_back(_, taken, _) { taken == id }
  claim access.member_with_renewal called
  claim after access.member_with_renewal(_, _, _) returned some(_) { memberships.update called }
  claim if succeeds {
    memberships.update returned _ and Membership.take_back returned _
  }

  claim if Membership.take_back failed _ {
    fails error.Error(sent)
      and any Membership.take_back(_, _, _) failed CantTakeBack(reason) {
        says_why_not_taken_back(sent, reason)
      }
  }

  member = error.found(access.member_with_renewal(staff, edit tx, id))
  _ = memberships.update(edit tx, member, Day.today(), (membership, today) => {
    membership.take_back(id, today)
  }) catch CantTakeBack(reason) {
    fail not_taken_back(reason)
  }
}

fn not_taken_back(reason: CantTakeBack) -> error.Error {
  claim says_why_not_taken_back(result, reason)

  match reason {
    :unknown => error.not_found()
    :started => error.conflict("the days that it added have already begun", code: "started")
    :later_renewal =>
      error.conflict("there's a later renewal, so take that one back first", code: "later_renewal")
    :later_freeze => error.conflict(
      "a freeze starts in the days that it added, so cancel that first",
      code: "later_freeze",
    )
  }
}

spec fn says_why_not_taken_back(sent: error.Error, reason: CantTakeBack) -> Bool {
  match reason {
    :unknown => sent.status == 404
    :started => sent.status == 409 and sent.code == "started"
    :later_renewal => sent.status == 409 and sent.code == "later_renewal"
    :later_freeze => sent.status == 409 and sent.code == "later_freeze"
  }
}
