// Staff enroll members.
import error
import json { Json }
import sql { Row }
import time { Date }
import server/db { Tx }
import server/http { Created, Staff }
import server/row_ids { Id }
import server/verbs { Verbs }
import ./access { Members }
import ./email { Email }

pub fn add_routes(edit router: http.Router<Text>) { router.change("POST /members", enroll) }

const max_term_years = 10

// This leaves freezes plenty of room before the calendar ends, in 9999.
type TermDate = Date where 1900 <= it.year <= 2999, "must be in the years 1900 to 2999"

type Name = Text where 1 <= it.char_count() <= 200

// A term includes both of its dates.
data NewMember is Json { name: Name, email: Email, starts_on: TermDate, ends_on: TermDate }

data Profile is Json, Row { id: Id<Members>, name: Text, email: Email }

fn enroll(staff: Staff<Text>, edit tx: Tx, new: NewMember) -> Created<Profile> {
  error.check(new.starts_on <= new.ends_on, "the term ends before it starts", code: "bad_term")
  error.check(
    new.starts_on.months_until(new.ends_on) < max_term_years * 12,
    "a term lasts at most {max_term_years} years",
    code: "bad_term",
  )

  profile = tx.execute_one<Profile>("""
    insert into {access.all_members(staff)} (name, email, starts_on, original_ends_on, ends_on)
    values ({new.name}, {new.email}, {new.starts_on}, {new.ends_on}, {new.ends_on})
    on conflict (email) do nothing returning *
    """)
    else fail error.conflict("that address is already enrolled", code: "email_taken")

  Created(profile)
}
