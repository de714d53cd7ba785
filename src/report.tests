import json
import server/scenarios
import ./scenes { freeze, join, sign_in, staff, with_server }

with scenarios

// Returns a month's rows, without the header, with a space between their cells.
fn sheet_for(month: Str) -> List<Text> {
  reply = staff().get("/freezes.csv?month={month}")
  expect reply.header("content-disposition").contains("freezes-{month}.csv")
  rows = csv.rows(reply.body.trim_prefix("\u{feff}"), ',')
  expect rows[0].join(" ") == "freeze_id member_id name email starts_on ends_on days days_in_month"
  rows[1..].map(row => row.join(" "))
}

test "each frozen day is counted in its own month's sheet" {
  with_server(() => {
    (ann, bo) = (join("ann"), join("bo"))
    _ = freeze(bo, "2027-04-30", "2027-04-30")
    _ = freeze(ann, "2027-03-31", "2027-05-01")
    canceled = freeze(bo, "2027-04-10", "2027-04-12").int_at("id")
    _ = bo.delete("/me/freezes/{canceled}")

    anns = "2 1 ann ann@example.com 2027-03-31 2027-05-01 32"
    expect sheet_for("2027-02").is_empty() and sheet_for("2027-06").is_empty()
    expect sheet_for("2027-03") == ["{anns} 1"] and sheet_for("2027-05") == ["{anns} 1"]
    expect sheet_for("2027-04") == ["{anns} 30", "1 2 bo bo@example.com 2027-04-30 2027-04-30 1 1"]
  })
}

test "only staff get a sheet, and only for a real month" {
  with_server(() => {
    expect join("ann").get("/freezes.csv?month=2027-04").status() == 403
    for query in ["", "?month=2027-13", "?month=2027-04-01"] {
      expect staff().get("/freezes.csv{query}").status() == 400
    }

    expect staff().get("/freezes.csv?month=0000-12").text_at("field") == "month"
    expect sheet_for("0001-01").is_empty() and sheet_for("9999-12").is_empty()
  })
}

test "a name can't run as a formula" {
  with_server(() => {
    _ = staff().post("/members", scenes.new_member("eve").replace(`"eve"`, json.quote("=1+1")))
    _ = freeze(sign_in("eve"), "2027-04-01", "2027-04-01")
    expect sheet_for("2027-04") == ["1 1 '=1+1 eve@example.com 2027-04-01 2027-04-01 1 1"]
  })
}
