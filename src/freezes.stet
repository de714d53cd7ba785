// The routes for freezes.
import error
import json { Json }
import maps
import sql { Row }
import server/auth { Owner }
import server/db { Page, Tx }
import server/http { Reply, Staff }
import server/owned
import server/verbs { Verbs }
import ./access { Member }
import ./calendar { Freeze }
import ./day { Day }
import ./email { Email }
import ./membership { CantCancel, Membership, Refusal }
import ./memberships

pub fn add_routes(edit router: http.Router<Text>) {
  router.read("GET /freezes", list_upcoming)

  // The largest membership takes about 80 ms to change, which a slow machine could stretch past the
  // usual limit.
  router.with(http.Options { cpu: 2s }, changes => {
    changes.change("POST /me/freezes", request_freeze)
    changes.change("DELETE /me/freezes/:id", cancel_own)
    changes.change("DELETE /freezes/:id", cancel_as_staff)
  })
}

// ## Requesting

data NewFreeze is Json { starts_on: Day, ends_on: Day }

data Booked is Json {
  id: Int,
  starts_on: Day,
  ends_on: Day,
  days: Int,
  term_ends_on: Day,
  billing_dates: List<Day>,
}

data Offer is Json { starts_on: Day, ends_on: Day, days: Int }

// It has the fields of any other error, and the offer.
data Refused { error: Literal, code: Literal, longest_that_fits: Offer? }
Refused is Json { writes_null = true }

type Answer = booked(Booked) | refused(Refused)

Answer is Reply {
  fn respond(take self) -> http.Response {
    claim result.status == if old self is :booked(_) { 201 } else { 409 }
    claim result.bytes() is some(body) and match old self {
      :booked(booked) => body == json.encode(booked).bytes
      :refused(refused) => body == json.encode(refused).bytes
    }

    match self {
      :booked(booked) => http.json(201, json.encode(booked))
      :refused(refused) => http.json(409, json.encode(refused))
    }
  }
}

fn request_freeze(me: Member, edit tx: Tx, new: NewFreeze) -> Answer {
  claim before memberships.update(_, member, _, _) { identical(member, me.owner) }
  claim before Membership.request(_, wanted, _) {
    wanted.starts_on == new.starts_on and wanted.ends_on == new.ends_on
  }

  // The route turns down nothing that's for the rules to decide, and hides none of their refusals.
  claim if new.starts_on <= new.ends_on { memberships.update called }
  claim if Membership.request failed _ { succeeds and result is :refused(_) }
  claim if succeeds and result is :refused(refused) {
    any Membership.request(_, _, _) failed Refusal(refusal) { tells_of(refused, refusal) }
  }

  claim if succeeds and result is :booked(booked) {
    Membership.request returned _
      and booked.starts_on == new.starts_on
      and booked.ends_on == new.ends_on
      and booked.days == new.ends_on.number - new.starts_on.number + 1
      and any memberships.update(_, _, _, _) returned saved {
        booked.term_ends_on == saved.term.ends_on
          and booked.billing_dates == saved.bills.values().map(bill => bill.due_on)
      }
  }

  error.check(new.starts_on <= new.ends_on, "the freeze ends before it starts", code: "bad_dates")
  wanted = Freeze { starts_on: new.starts_on, ends_on: new.ends_on }
  saved = memberships.update(edit tx, me.owner, Day.today(), (membership, today) => {
    membership.request(wanted, today)
  }) catch Refusal(refusal) {
    return :refused(explain(refusal))
  }

  :booked(Booked {
    id: maps.last_key(saved.freezes),
    starts_on: wanted.starts_on,
    ends_on: wanted.ends_on,
    days: wanted.days(),
    term_ends_on: saved.term.ends_on,
    billing_dates: saved.billing_dates(),
  })
}

fn explain(refusal: Refusal) -> Refused {
  claim tells_of(result, refusal)

  (code, message) = wording(refusal)
  offer = refusal.offer().map(freeze => Offer {
    starts_on: freeze.starts_on,
    ends_on: freeze.ends_on,
    days: freeze.days(),
  })

  Refused { error: message, code, longest_that_fits: offer }
}

table wording(refusal: Refusal) -> (Literal, Literal) {
  :too_soon      => ("too_soon", "a freeze can start tomorrow at the earliest")
  :outside_term  => ("outside_term", "a freeze has to start within your term")
  :overlaps(_)   => ("overlaps", "some of those days are already frozen")
  :over_limit(_) => ("over_limit", "that would make more than 90 frozen days in 365")
}

// The codes are README.md's.
spec fn tells_of(reply: Refused, refusal: Refusal) -> Bool {
  match refusal {
    :too_soon => reply.code == "too_soon" and reply.longest_that_fits is none
    :outside_term => reply.code == "outside_term" and reply.longest_that_fits is none
    :overlaps(offer) => reply.code == "overlaps" and shows_offer(reply, offer)
    :over_limit(offer) => reply.code == "over_limit" and shows_offer(reply, offer)
  }
}

spec fn shows_offer(reply: Refused, offer: Freeze?) -> Bool {
  freeze = offer else return reply.longest_that_fits is none
  reply.longest_that_fits is some(shown)
    and shown.starts_on == freeze.starts_on
    and shown.ends_on == freeze.ends_on
    and shown.days == freeze.ends_on.number - freeze.starts_on.number + 1
}

// ## Listing

data Upcoming is Json, Row {
  id: Int,
  member_id: Int,
  name: Text,
  email: Email,
  starts_on: Day,
  ends_on: Day,
}

// Lists the freezes that haven't started, soonest first.
fn list_upcoming(staff: Staff<Text>, paging: owned.Wanted<100>) -> Page<Upcoming> {
  upcoming = access.all_freezes(staff).where("starts_on > {Day.today()}")
  db.page<Upcoming>(upcoming, "starts_on, id", paging.page())
}

// ## Canceling

// Someone else's freeze gets 404, as if it didn't exist.
fn cancel_own(me: Member, edit tx: Tx, id: Int) { cancel(edit tx, me.owner, id) }

fn cancel_as_staff(staff: Staff<Text>, edit tx: Tx, id: Int) {
  member = error.found(access.member_with_freeze(staff, edit tx, id))
  cancel(edit tx, member, id)
}

fn cancel(edit tx: Tx, member: Owner, id: Int) {
  claim before memberships.update(_, changed, _, _) { identical(changed, member) }
  claim before Membership.cancel(_, canceled, _) { canceled == id }
  claim if succeeds {
    memberships.update returned _ and Membership.cancel returned _
  }

  claim memberships.update called
  claim if Membership.cancel failed _ {
    fails error.Error(sent)
      and any Membership.cancel(_, _, _) failed CantCancel(reason) { gives_reason(sent, reason) }
  }

  _ = memberships.update(edit tx, member, Day.today(), (membership, today) => {
    membership.cancel(id, today)
  }) catch CantCancel(reason) {
    fail as_error(reason)
  }
}

fn as_error(reason: CantCancel) -> error.Error {
  claim gives_reason(result, reason)

  match reason {
    :unknown => error.not_found()
    :started => error.conflict("that freeze has already started", code: "started")
    :later_freeze => error.conflict(
      "a later freeze would be left outside the term, so cancel that one first",
      code: "later_freeze",
    )
  }
}

spec fn gives_reason(sent: error.Error, reason: CantCancel) -> Bool {
  match reason {
    :unknown => sent.status == 404
    :started => sent.status == 409 and sent.code == "started"
    :later_freeze => sent.status == 409 and sent.code == "later_freeze"
  }
}
