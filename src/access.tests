import json
import server/access_test { Customer }
import server/scenarios { anonymous }
import server/two_worlds
import ./scenes { freeze, join, staff, with_server }

with scenarios

fn set_up_member(name: Str) -> Customer {
  member = join(name)
  for month in ["04", "05", "06"] { _ = freeze(member, "2027-{month}-01", "2027-{month}-05") }
  _ = scenes.renew(member.get("/me").int_at("id"), 2)
  lapsed = scenes.enroll("{name}.lapsed", "2026-01-01", "2026-01-31")
  _ = scenes.renew(lapsed.int_at("id"), 1, "2027-04-01")
  _ = scenes.correct(lapsed.int_at("id"), json.object().put("name", "{name} Moss").finish())
  _ = scenes.readdress(lapsed.int_at("id"), "{name}.moss")
  _ = staff().get("/freezes.csv?month=2027-04")
  _ = staff().get("/members?ending=2028-03&email={name}@example.com")
  Customer {
    people: [member],
    staff: [staff()],
    staff_only: ["/members/*", "/freezes/*", "/freezes.csv", "/renewals/*"],
  }
}

// This finds each route by itself, including any that are added later.
test "each route keeps members apart, and the staff's refuse them" {
  set_time_limit(5m)
  access_test.run(with_server, set_up_member)
}

// A booking's id counts the whole gym's bookings (see NOTES.md), so the next test covers that
// reply.
test "nobody else can tell that a member has a freeze" {
  set_time_limit(5m)
  two_worlds.run(
    with_server,
    worlds => {
      (ann, bo) = (join("ann"), join("bo"))
      _ = freeze(bo, "2027-06-01", "2027-06-05")
      _ = worlds.secretly(
        owner: ann,
        outsiders: [bo, anonymous()],
        () => freeze(ann, "2027-04-01", "2027-06-29"),
      )

      _ = bo.delete("/me/freezes/2")
      expect freeze(bo, "2027-04-01", "2027-06-29").status() == 409
    },
    except: ["POST /me/freezes"],
  )
}

test "nobody else can tell whose a freeze is, or when" {
  set_time_limit(5m)
  two_worlds.run(with_server, worlds => {
    (ann, bo, cy) = (join("ann"), join("bo"), join("cy"))
    _ = worlds.secretly_either(
      owner: ann,
      outsiders: [bo, anonymous()],
      () => freeze(ann, "2027-04-01", "2027-06-29"),
      () => freeze(cy, "2027-09-01", "2027-09-01"),
    )

    _ = bo.delete("/me/freezes/1")
    _ = freeze(bo, "2027-04-01", "2027-12-31")
    _ = freeze(bo, "2027-04-01", "2027-04-10")
  })
}

test "a stranger can't tell that an address is a member's" {
  set_time_limit(5m)
  two_worlds.run(with_server, worlds => {
    bo = join("bo")
    _ = worlds.secretly(owner: staff(), outsiders: [bo, anonymous()], () => scenes.enroll("ann"))

    // This goes past the limit on an address's codes.
    for _ in 0..8 { _ = scenes.ask_for_code("ann") }
    _ = scenes.send_code("ann", "aaaa-aaaa-aaaa")
  })
}
