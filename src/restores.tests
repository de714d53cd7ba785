// Restarts, and restores from a backup.
import random
import server/scenarios { TestClient, kill, move_clock, start }
import ./scenes {
  freeze, in_june_2030, run_sql, send_code, sign_in, staff, with_server, with_token,
}

with scenarios

// Copies every table, including the library's and any that's added later.
fn back_up() {
  run_sql("""
    do $$ declare name text; begin
      drop schema if exists backup cascade;
      create schema backup;
      for name in select tablename from pg_tables where schemaname = 'public' loop
        execute format('create table backup.%I as table public.%I', name, name);
      end loop;
    end $$
    """)
}

// Puts the backup's rows back, marks them as README.md says, and starts the server on them.
fn restore() {
  kill()
  run_sql("""
    do $$ declare name text; begin
      for name in select tablename from pg_tables where schemaname = 'backup' loop
        execute format('truncate public.%I cascade', name);
      end loop;
      for name in
        select tablename from pg_tables where schemaname = 'backup' order by tablename <> 'member'
      loop
        execute format('insert into public.%I table backup.%I', name, name);
      end loop;
    end $$
    """)
  run_sql("update public.st_origin set is_copy = true")
  start([])
}

test "a restore ends a member's tokens and keeps their freezes, and a restart ends none" {
  in_june_2030(() => {
    first = scenes.join("ann", "2030-01-15", "2031-01-14")
    expect freeze(first, "2030-07-01", "2030-07-10").status() == 201
    back_up()
    second = sign_in("ann")
    expect first.get("/me").status() == 401

    restore()
    for ended in [first, second] {
      expect ended.get("/me").status() == 401
      expect freeze(ended, "2030-08-01", "2030-08-05").status() == 401
    }

    shown = staff().get("/members/1")
    expect shown.int_at("freezes.size") == 1 and shown.text_at("ends_on") == "2031-01-24"

    third = sign_in("ann")
    start([])
    expect third.get("/me").status() == 200
  })
}

// ## Every token and code that was ever given out

// `who` is a member's position, so their id is one more.
data Token { who: Int, client: TestClient, works: Bool = true }
data Code { mailbox: Text, text: Text, works: Bool = true }

// A mailbox is the part of a member's address before @example.com.
type History {
  mailboxes: List<Text>,
  backed_up: List<Text>,
  tokens: List<Token> = [],
  codes: List<Code> = [],
}

fn History.sign_out(edit self, who: Int) {
  for edit token in @tokens {
    if token.who == who { token.works = false }
  }

  for edit code in @codes {
    if code.mailbox == @mailboxes[who] { code.works = false }
  }
}

// Asking for a code and using it are separate steps, so that a backup can fall between them.
fn History.go_on_signing_in(edit self, who: Int) {
  mailbox = copy @mailboxes[who]
  if @codes.first_where(code => code.works and code.mailbox == mailbox) is some(code) {
    client = with_token(mailbox, send_code(mailbox, code.text).text_at("token"))
    @sign_out(who)
    @tokens.push(Token { who, client })
  } else {
    // A restart lifts the limit of five codes an hour.
    if @codes.size % 5 == 0 { start([]) }
    @codes.push(Code { mailbox, text: scenes.mailed_code(mailbox) })
  }
}

fn History.step(edit self, edit rng: random.Rng) {
  who = rng.below(2)
  match rng.below(16) {
    0 | 1 => {
      back_up()
      @backed_up = @mailboxes
    }
    2 | 3 => {
      restore()
      for everyone in 0..2 { @sign_out(everyone) }
      @mailboxes = @backed_up
    }
    4 => start([])
    5 => {
      kill()
      start([])
    }
    6 => {
      move_clock(24h)
      for everyone in 0..2 { @sign_out(everyone) }
    }
    7 => {
      @sign_out(who)
      @mailboxes[who].add("x")
      expect scenes.readdress(who + 1, @mailboxes[who]).status() == 200
    }
    else => @go_on_signing_in(who)
  }
}

test "a token or a code works until it's ended, and never again, through restarts and restores" {
  set_time_limit(5m)
  with_server(() => {
    var rng = random.new(each(0..3))
    var history = History { mailboxes: ["ann", "bo"], backed_up: ["ann", "bo"] }
    for name in history.mailboxes { _ = scenes.enroll(name) }
    back_up()

    for _ in 0..70 {
      history.step(edit rng)
      for token in history.tokens {
        expect token.client.get("/me").status() == if token.works { 200 } else { 401 }
      }

      for code in history.codes {
        expect code.works or send_code(code.mailbox, code.text).status() == 403
      }
    }
  })
}
