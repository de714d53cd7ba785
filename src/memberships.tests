import server/db
import server/scenarios
import server/test_db
import ./scenes { freeze, join, staff, with_server }

with scenarios

test "a change isn't saved if it would leave a membership that breaks a rule" {
  with_server(() => {
    ann = join("ann", "2027-01-15", "2030-01-14")

    // Another program has frozen 91 days, which no route would do.
    with db.Pool = db.new_pool(), db.Db = test_db.of_scene() {
      db.transaction(tx => tx.execute("""
        insert into freeze_period (member_id, starts_on, ends_on)
        values (1, '2027-04-01', '2027-06-30')
        """))
    }

    // This shares no window with those days, so only the check on saving can stop it.
    before = ann.get("/me").body
    expect freeze(ann, "2029-04-01", "2029-04-01").status() == 500
    expect ann.get("/me").body == before

    expect staff().delete("/freezes/1").status() == 204
    expect freeze(ann, "2029-04-01", "2029-04-01").text_at("term_ends_on") == "2030-01-15"
  })
}
