import json
import server/scenarios { move_clock }
import server/test_db
import ./scenes { freeze, join, sign_in, staff, with_server }

with scenarios

// Returns a month's rows, without the header, with a space between their cells.
fn sheet_for(month: Str) -> List<Text> {
  reply = staff().get("/freezes.csv?month={month}")
  expect reply.header("content-disposition").contains("freezes-{month}.csv")
  rows = csv.rows(reply.body.trim_prefix("\u{feff}"), ',')
  expect rows[0].join(" ") == "freeze_id member_id name email starts_on ends_on days days_in_month"
  rows[1..].map(row => row.join(" "))
}

test "each frozen day is counted in its own month's sheet" {
  with_server(() => {
    (ann, bo) = (join("ann"), join("bo"))
    _ = freeze(bo, "2027-04-30", "2027-04-30")
    _ = freeze(ann, "2027-03-31", "2027-05-01")
    canceled = freeze(bo, "2027-04-10", "2027-04-12").int_at("id")
    _ = bo.delete("/me/freezes/{canceled}")

    anns = "2 1 ann ann@example.com 2027-03-31 2027-05-01 32"
    expect sheet_for("2027-02").is_empty() and sheet_for("2027-06").is_empty()
    expect sheet_for("2027-03") == ["{anns} 1"] and sheet_for("2027-05") == ["{anns} 1"]
    expect sheet_for("2027-04") == ["{anns} 30", "1 2 bo bo@example.com 2027-04-30 2027-04-30 1 1"]
  })
}

fn days_in_sheet(month: Str) -> Int {
  sheet_for(month).sum(row => row.cut_last(' ').1?.to_int() else panic("a row has no count"))
}

test "a freeze is split at a year's end, and February has its own length" {
  with_server(() => {
    ann = join("ann", "2027-01-15", "2030-01-14")
    expect freeze(ann, "2027-12-30", "2028-03-02").int_at("days") == 64
    expect freeze(ann, "2029-01-31", "2029-03-01").int_at("days") == 30

    expect ["2027-11", "2027-12", "2028-01", "2028-02", "2028-03", "2028-04"].map(
      month => days_in_sheet(month)
    ) == [0, 2, 31, 29, 2, 0]
    expect ["2028-12", "2029-01", "2029-02", "2029-03"].map(month => days_in_sheet(month))
      == [0, 1, 28, 1]
  })
}

test "a sheet stays the same once its freezes have started, and once the term is over" {
  with_server(() => {
    _ = freeze(join("ann"), "2027-03-30", "2027-04-02")
    row = "1 1 ann ann@example.com 2027-03-30 2027-04-02 4 2"
    for days in [29, 2, 2, 365] {
      move_clock(24h * days)
      expect sheet_for("2027-03") == [row] and sheet_for("2027-04") == [row]
    }
  })
}

// The rows come to some 500 KB, and a batch is about 64 KB. They're added directly, since signing
// in that many members would be slow. Many start on the same day, so batches end among ties.
test "a sheet of many batches has each freeze once, in order" {
  with_server(() => {
    with db.Pool = db.new_pool(), db.Db = test_db.of_scene() {
      db.transaction(tx => {
        tx.execute("""
          insert into member (id, name, email, starts_on, original_ends_on, ends_on)
          select n, repeat('n', 200), n || '@example.com', '2027-01-01', '2027-12-21', '2027-12-31'
          from generate_series(1, 2000) n
          """)
        tx.execute("""
          insert into freeze_period (id, member_id, starts_on, ends_on)
          select n, n, date '2027-04-25' + n % 3, date '2027-05-04' + n % 3
          from generate_series(1, 2000) n
          """)
      })
    }

    ids = List.filled_by(2000, at => at + 1).sorted_by(id => id % 3)
    expect sheet_for("2027-04") == ids.map(id => {
      (late, name) = (id % 3, "n".repeat(200))
      "{id} {id} {name} {id}@example.com 2027-04-{25 + late} 2027-05-0{4 + late} 10 {6 - late}"
    })

    expect days_in_sheet("2027-04") + days_in_sheet("2027-05") == 2000 * 10
  })
}

test "only staff get a sheet, and only for a real month" {
  with_server(() => {
    expect join("ann").get("/freezes.csv?month=2027-04").status() == 403
    for query in ["", "?month=2027-13", "?month=2027-04-01"] {
      expect staff().get("/freezes.csv{query}").status() == 400
    }

    expect staff().get("/freezes.csv?month=0000-12").text_at("field") == "month"
    expect sheet_for("0001-01").is_empty() and sheet_for("9999-12").is_empty()
  })
}

test "a name can't run as a formula" {
  with_server(() => {
    _ = staff().post("/members", scenes.new_member("eve").replace(`"eve"`, json.quote("=1+1")))
    _ = freeze(sign_in("eve"), "2027-04-01", "2027-04-01")
    expect sheet_for("2027-04") == ["1 1 '=1+1 eve@example.com 2027-04-01 2027-04-01 1 1"]
  })
}
