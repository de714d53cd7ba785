import server/access_test { Customer }
import server/scenarios
import ./scenes { freeze, join, staff, with_server }

with scenarios

fn set_up_member(name: Str) -> Customer {
  member = join(name)
  for month in ["04", "05", "06"] { _ = freeze(member, "2027-{month}-01", "2027-{month}-05") }
  _ = staff().get("/freezes.csv?month=2027-04")
  Customer {
    people: [member],
    staff: [staff()],
    staff_only: ["/members/*", "/freezes/*", "/freezes.csv"],
  }
}

// This finds each route by itself, including any that are added later.
test "each route keeps members apart, and the staff's refuse them" {
  set_time_limit(5m)
  access_test.run(with_server, set_up_member)
}
