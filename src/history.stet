// Every ticket there has been, for staff to look one up.
import fields
import text_search
import extra/data_table { Query, ServerPage }
import server/backend { Staff }
import ../share/food { Usd }
import ../share/lines { total }
import ./state { State }

pub data Entry {
  number: Int,
  name: Text,
  sandwiches: Text,
  total: Usd,
  placed_at: Moment,
  status: Text,
}

pub Entry is fields.Fields

// Gives the newest first. A search goes by the number and the name.
export query search(staff: Staff, db: State, query: Query) -> ServerPage<Entry> {
  words = query.search_words()
  matching = db.all_orders(staff).all().reversed().keys().filter(number => words.all(word => {
    word == "{number}"
      or word == "#{number}"
      or text_search.contains(db.slip_for_staff(staff, number).name, word)
  }))

  page = query.page_of(matching)
  ServerPage {
    rows: page.rows.map(number => entry(db, staff, number)),
    total: page.total,
    query: page.query,
  }
}

fn entry(db: State, staff: Staff, number: Int) -> Entry {
  order = db.all_orders(staff).get(number) else panic("the number came from this table")
  Entry {
    number,
    name: db.slip_for_staff(staff, number).name,
    sandwiches: order.lines.map(line => "{line.quantity} × {line.item.name}").join(", "),
    total: total(order.lines),
    placed_at: order.placed_at,
    status: order.status.label,
  }
}
