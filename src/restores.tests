// Restarts, and restores from a backup.
import sql
import server/db
import server/scenarios { kill, start }
import server/test_db
import ./scenes { freeze, in_june_2030, sign_in, staff }

with scenarios

fn run_sql(statement: Sql) {
  with db.Pool = db.new_pool(), db.Db = test_db.of_scene() {
    _ = db.execute(db.unchecked(statement))
  }
}

// Copies every table, including the library's and any that's added later.
fn back_up() {
  run_sql("""
    do $$ declare name text; begin
      drop schema if exists backup cascade;
      create schema backup;
      for name in select tablename from pg_tables where schemaname = 'public' loop
        execute format('create table backup.%I as table public.%I', name, name);
      end loop;
    end $$
    """)
}

// Puts the backup's rows back, marks them as README.md says, and starts the server on them.
fn restore() {
  kill()
  run_sql("""
    do $$ declare name text; begin
      for name in select tablename from pg_tables where schemaname = 'backup' loop
        execute format('truncate public.%I cascade', name);
      end loop;
      for name in
        select tablename from pg_tables where schemaname = 'backup' order by tablename <> 'member'
      loop
        execute format('insert into public.%I table backup.%I', name, name);
      end loop;
    end $$
    """)
  run_sql("update public.st_origin set is_copy = true")
  start([])
}

test "a restore ends a member's tokens and keeps their freezes, and a restart ends none" {
  in_june_2030(() => {
    first = scenes.join("ann", "2030-01-15", "2031-01-14")
    expect freeze(first, "2030-07-01", "2030-07-10").status() == 201
    back_up()
    second = sign_in("ann")
    expect first.get("/me").status() == 401

    restore()
    for ended in [first, second] {
      expect ended.get("/me").status() == 401
      expect freeze(ended, "2030-08-01", "2030-08-05").status() == 401
    }

    shown = staff().get("/members/1")
    expect shown.int_at("freezes.size") == 1 and shown.text_at("ends_on") == "2031-01-24"

    third = sign_in("ann")
    start([])
    expect third.get("/me").status() == 200
  })
}
