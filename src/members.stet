// Staff enroll members, and look them up. A member sees their own membership.
import error
import json { Json }
import sql { Row }
import time { Date }
import unicode
import server/auth { Owner }
import server/db { Page, Tx }
import server/http { Created, Staff }
import server/owned
import server/row_ids { Id }
import server/verbs { Verbs }
import ./access { Member, Members }
import ./day { Day, Month }
import ./email { Email }
import ./membership { Membership, Term, is_billed_monthly }
import ./memberships

pub fn add_routes(edit router: http.Router<Text>) {
  router.change("POST /members", enroll)
  router.read("GET /members", list_members)
  router.query("GET /members/:id", show_member)
  router.query("GET /me", show_me)
}

const max_term_years = 10

// This leaves freezes plenty of room before the calendar ends, in 9999.
type TermDate = Date where 1900 <= it.year <= 2999, "must be in the years 1900 to 2999"

// `is_blank` would also refuse zero-width characters, which Unicode doesn't count as white space.
// A stored name may be blank, so rows are read as plain Text.
pub type Name = Text
  where it.char_count() <= 200 and not unicode.trim(it).is_empty(), "must have 1 to 200 characters"

// A term includes both of its dates.
data NewMember is Json { name: Name, email: Email, starts_on: TermDate, ends_on: TermDate }

pub data Profile is Json, Row { id: Id<Members>, name: Text, email: Email, ends_on: Day }

pub data FreezeView is Json { id: Int, starts_on: Day, ends_on: Day, days: Int }

// Its id isn't an `Id`, or a retry would get 409 once the renewal had been taken back.
pub data RenewalView is Json { id: Int, months: Int }

pub data MemberView is Json {
  id: Id<Members>,
  name: Text,
  email: Email,
  starts_on: Day,
  original_ends_on: Day,
  ends_on: Day,
  earlier_terms: List<Term>,
  billing_dates: List<Day>,
  freezes: List<FreezeView>,
  renewals: List<RenewalView>,
}

pub fn view(edit tx: Tx, member: Owner) -> MemberView {
  claim before memberships.find(_, found) { identical(found, member) }
  claim if succeeds {
    any memberships.find(_, _) returned stored { shows(result, stored) }
  }

  view_of(find_profile(edit tx, member), memberships.find(edit tx, member))
}

pub fn find_profile(edit tx: Tx, member: Owner) -> Profile {
  error.found(tx.one<Profile>("select * from {access.own_row(member)}"))
}

pub fn view_of(profile: Profile, membership: Membership) -> MemberView {
  claim shows(result, membership)

  freezes = membership.freezes.map((id, freeze) => FreezeView {
    id,
    starts_on: freeze.starts_on,
    ends_on: freeze.ends_on,
    days: freeze.days(),
  })

  MemberView {
    id: profile.id,
    name: profile.name,
    email: profile.email,
    starts_on: membership.term.starts_on,
    original_ends_on: membership.term.original_ends_on,
    ends_on: membership.term.ends_on,
    earlier_terms: membership.earlier_terms(),
    billing_dates: membership.billing_dates(),
    freezes: freezes.sorted_by(freeze => freeze.starts_on),
    renewals: membership.renewals.map((id, renewal) => RenewalView { id, months: renewal.months }),
  }
}

pub spec fn shows(view: MemberView, membership: Membership) -> Bool {
  view.starts_on == membership.term.starts_on
    and view.original_ends_on == membership.term.original_ends_on
    and view.ends_on == membership.term.ends_on
    and view.earlier_terms == membership.earlier_terms()
    and view.billing_dates == membership.bills.values().map(bill => bill.due_on)
    and view.freezes.size == membership.freezes.size
    and (every id, freeze in membership.freezes {
      any shown in view.freezes {
        shown.id == id
          and shown.starts_on == freeze.starts_on
          and shown.ends_on == freeze.ends_on
          and shown.days == freeze.ends_on.number - freeze.starts_on.number + 1
      }
    })
    and (every at in 1..view.freezes.size {
      view.freezes[at - 1].starts_on <= view.freezes[at].starts_on
    })
    and view.renewals.size == membership.renewals.size
    and every at, shown in view.renewals {
      shown.id == membership.renewals.keys()[at]
        and shown.months == membership.renewals.values()[at].months
    }
}

fn enroll(staff: Staff<Text>, edit tx: Tx, new: NewMember) -> Created<MemberView> {
  claim before memberships.create(_, _, saved) {
    saved.term.starts_on == Day.of(new.starts_on)
      and saved.term.ends_on == Day.of(new.ends_on)
      and is_billed_monthly(saved, new.starts_on, new.ends_on)
  }

  claim if succeeds { memberships.create returned _ }

  error.check(new.starts_on <= new.ends_on, "the term ends before it starts", code: "bad_term")
  membership = Membership(new.starts_on, new.ends_on)
  error.check(
    membership.bills.size <= max_term_years * 12,
    "a term lasts at most {max_term_years} years",
    code: "bad_term",
  )

  profile = tx.execute_one<Profile>("""
    insert into {access.all_members(staff)} (name, email, starts_on, original_ends_on, ends_on)
    values ({new.name}, {new.email}, {new.starts_on}, {new.ends_on}, {new.ends_on})
    on conflict (email) do nothing returning *
    """)
    else fail email_taken()

  member = access.member_for_staff(staff, profile.id)
  memberships.create(edit tx, member, membership)
  Created(view(edit tx, member))
}

pub fn email_taken() -> error.Error {
  error.conflict("that address is already enrolled", code: "email_taken")
}

// An empty value gets 400, so that a blank search doesn't pass for a match with the first member.
data Filters { ending: Month?, email: Email? }
Filters is http.Query { null_is_none = false }

fn list_members(staff: Staff<Text>, filters: Filters, paging: owned.Wanted<100>) -> Page<Profile> {
  var members = access.all_members(staff)
  if filters.ending is some(month) {
    members = members.where("ends_on between {month.first_day()} and {month.last_day()}")
  }

  if filters.email is some(email) { members = members.where("email = {email}") }
  db.page<Profile>(members, "id", paging.page())
}

fn show_member(staff: Staff<Text>, edit tx: Tx, id: Id<Members>) -> MemberView {
  view(edit tx, access.member_for_staff(staff, id))
}

fn show_me(me: Member, edit tx: Tx) -> MemberView { view(edit tx, me.owner) }
