// Every ticket there has been, for staff to look one up.
import fields
import text_search
import unicode
import extra/data_table { Query, ServerPage }
import server/backend { Request, Staff }
import server/members { Members }
import server/saved_state
import ../share/food { Usd }
import ../share/lines { total }
import ./state { database, State }

pub data Entry {
  number: Int,
  name: Text,
  address: Text,  // of the account that placed it
  sandwiches: Text,
  total: Usd,
  placed_at: Moment,
  status: Text,
}

pub Entry is fields.Fields

// Gives the newest first. A search goes by the number and the name, or by a whole address.
export query search(staff: Staff, request: Request, query: Query) -> ServerPage<Entry> {
  // The accounts are read second, so that they include everyone who has ordered.
  (saved, accounts) = (database.state(), database.members())
  saved_state.read(request, saved, db => search_in(db, accounts, staff, query))
}

fn search_in(db: State, accounts: Members, staff: Staff, query: Query) -> ServerPage<Entry> {
  by_address = match accounts.by_name(unicode.trim(query.search)) {
    some(account) => Set.of(db.all_orders(staff).all_with_key(it => it.customer, account.id).keys())
    none => Set<Int>()
  }

  words = query.search_words()
  matching = db.all_orders(staff).all().reversed().keys().filter(number => {
    by_address.has(number) or words.all(word => {
      word == "{number}"
        or word == "#{number}"
        or text_search.contains(db.slip_for_staff(staff, number).name, word)
    })
  })

  page = query.page_of(matching)
  ServerPage {
    rows: page.rows.map(number => entry(db, accounts, staff, number)),
    total: page.total,
    query: page.query,
  }
}

fn entry(db: State, accounts: Members, staff: Staff, number: Int) -> Entry {
  claim if succeeds {
    result.number == number and db.address_of(accounts, number) == result.address
  }

  order = db.all_orders(staff).get(number) else panic("the number came from this table")
  Entry {
    number,
    name: db.slip_for_staff(staff, number).name,
    address: db.address_for_staff(staff, accounts, number),
    sandwiches: order.lines.map(line => "{line.quantity} × {line.item.name}").join(", "),
    total: total(order.lines),
    placed_at: order.placed_at,
    status: order.status.label,
  }
}
