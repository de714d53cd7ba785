import server/scenarios { checkpoint, send_sigterm, start }
import ./scenes { staff, with_server }

with scenarios

// Starts the server again with these settings, and returns what it logs about its time zone.
fn zone_warnings(given: [Text]) -> List<Text> {
  send_sigterm()
  since = checkpoint()
  start(given)
  for _ in 0..8 { expect staff().get("/freezes").status() == 200 }
  since.log_lines().filter(line => line.contains("TIME_ZONE"))
}

test "a server with no time zone warns once that it's going by UTC's date, and serves" {
  with_server(() => {
    unset = zone_warnings([])
    expect unset.size == 1 and unset[0].starts_with("warn") and unset[0].contains("UTC's date")
    expect zone_warnings(["TIME_ZONE="]) == unset
    expect zone_warnings(["TIME_ZONE=UTC"]).is_empty()
    expect zone_warnings(["TIME_ZONE=Australia/Sydney"]).is_empty()
  })
}
