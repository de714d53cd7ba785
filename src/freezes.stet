// The routes for freezes.
import error
import json { Json }
import maps
import settings
import zone { Zone }
import server/db { Tx }
import server/http
import server/verbs { Verbs }
import ./access { Member }
import ./calendar { Freeze }
import ./day { Day }
import ./membership { Refusal }
import ./memberships

pub fn add_routes(edit router: http.Router<Text>) {
  router.change("POST /me/freezes", request_freeze)
}

// The date at the gym.
fn today() -> Day {
  Day.of(settings.Given<Zone>.get().to_local(Clock.now()).date)
}

data NewFreeze is Json { starts_on: Day, ends_on: Day }

data Booked is Json {
  id: Int,
  starts_on: Day,
  ends_on: Day,
  days: Int,
  term_ends_on: Day,
  billing_dates: List<Day>,
}

fn request_freeze(me: Member, edit tx: Tx, new: NewFreeze) -> http.Created<Booked> {
  error.check(new.starts_on <= new.ends_on, "the freeze ends before it starts", code: "bad_dates")
  wanted = Freeze { starts_on: new.starts_on, ends_on: new.ends_on }
  saved = memberships.update(edit tx, me.owner, today(), (membership, today) => {
    membership.request(wanted, today)
  }) catch Refusal(refusal) {
    fail as_error(refusal)
  }

  http.Created(Booked {
    id: maps.last_key(saved.freezes),
    starts_on: wanted.starts_on,
    ends_on: wanted.ends_on,
    days: wanted.days(),
    term_ends_on: saved.term.ends_on,
    billing_dates: saved.billing_dates(),
  })
}

fn as_error(refusal: Refusal) -> error.Error {
  match refusal {
    :too_soon => error.conflict("a freeze can start tomorrow at the earliest", code: "too_soon")
    :outside_term => error.conflict("a freeze has to start within your term", code: "outside_term")
    :overlaps => error.conflict("some of those days are already frozen", code: "overlaps")
  }
}
