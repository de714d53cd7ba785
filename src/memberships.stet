// Loads and saves a member's rows as one `Membership`.
import error
import sql { Row }
import server/auth { Owner }
import server/db { Tx }
import server/db_group
import ./access
import ./calendar { Freeze }
import ./day { Day }
import ./membership { Bill, Membership, Renewal, Term, is_sound, keeps_originals, keeps_past }

fn list_tables(edit membership: Membership, edit tables: db_group.Tables) {
  tables.required_row("member (id)", edit membership.term)
  tables.rows("bill (member_id, number)", edit membership.bills)
  tables.rows("freeze_period (member_id, id)", edit membership.freezes)
  tables.rows("renewal (member_id, id)", edit membership.renewals)
}

fn key(member: Owner) -> db_group.Key {
  db_group.owned_tables(access.own_row(member))
    .with_table(access.own_bills(member))
    .with_table(access.own_freezes(member))
    .with_table(access.own_renewals(member))
    .key([])
}

// What db_group loads the rows into. Its term is always replaced.
const epoch = Day { number: 0 }

const unloaded = Membership {
  term: Term { starts_on: epoch, original_ends_on: epoch, ends_on: epoch },
}

// Saves the membership of a member whose own row has just been added.
pub fn create(edit tx: Tx, member: Owner, new: Membership) {
  proved require is_sound(new)
  proved require new.bills.size <= 120

  _ = db_group.update(edit tx, key(member), unloaded, list_tables, Membership.is_valid, stored => {
    claim identical(stored, new)

    stored = new
  })
}

// Locks a membership and changes it. Returns it as it's then stored.
pub fn update<E>(
  edit tx: Tx,
  member: Owner,
  today: Day,
  change: pure fn(edit Membership, Day) fails E,
) -> Membership {
  // Once its rows have been written, it's still the day that the change went by.
  claim if succeeds {
    any keep_rules(_, day, _) returned _ {
      after db_group.update returned _ { Day.today returned day }
    }
  }

  (_, saved) = db_group.update(
    edit tx,
    key(member),
    unloaded,
    list_tables,
    Membership.is_valid,
    stored => {
      // What's saved is what was loaded, changed only by way of `keep_rules`.
      claim before keep_rules(given, _, _) { identical(given, old stored) }
      claim if succeeds {
        last keep_rules(kept, _, _) returned _ and identical(stored, kept)
      }

      keep_rules(edit stored, today, change)
    },
  )

  // Waiting for the lock or the database may have taken it past midnight, when a freeze starts and
  // a bill comes due. Failing rolls it back, and a retry is judged by the new date.
  if Day.today() != today { fail error.unavailable("the day ended during the change") }

  saved
}

// These claims are proved for each change that the program makes, including any that's added later.
fn keep_rules<E>(
  edit stored: Membership,
  today: Day,
  change: pure fn(edit Membership, Day) fails E,
) {
  claim if succeeds and is_sound(old stored) { is_sound(stored) }
  claim if succeeds and is_sound(old stored) { keeps_past(old stored, stored, today) }

  // Only a renewal, or taking one back, changes which bills there are.
  claim if fails or stored.renewals.size == (old stored).renewals.size {
    keeps_originals(old stored, stored)
  }

  change(edit stored, today)
}

data NumberedBill is Row { number: Int, bill: Bill }
data NumberedFreeze is Row { id: Int, freeze: Freeze }
data NumberedRenewal is Row { id: Int, renewal: Renewal }

// Reads a membership without locking it.
pub fn find(edit tx: Tx, member: Owner) -> Membership {
  term = error.found(tx.one<Term>("select * from {access.own_row(member)}"))
  bills = tx.all<NumberedBill>("select * from {access.own_bills(member)} order by number")
  freezes = tx.all<NumberedFreeze>("select * from {access.own_freezes(member)} order by id")
  renewals = tx.all<NumberedRenewal>("select * from {access.own_renewals(member)} order by id")
  Membership {
    term,
    bills: Map.of(bills, row => (row.number, row.bill)),
    freezes: Map.of(freezes, row => (row.id, row.freeze)),
    renewals: Map.of(renewals, row => (row.id, row.renewal)),
  }
}
