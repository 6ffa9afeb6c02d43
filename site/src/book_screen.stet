// The wood book. A forester's has every resident, and a resident's only their own lines.
import locale
import time { Date }
import extra/data_table { column }
import ../../share/wood { Euros }
import ../../src/book { Account }
import ./layout { Field, Shell }
import ./listed_days { day_key }

view BookScreen(edit first: Date? = none, edit last: Date? = none) at "/book" in Shell {
  live book = await Server.book.between(@first, @last)

  <title>"Wood book"</title>
  <hgroup>
    <h1>"Wood book"</h1>
    <p>"The wood that has been reported, at the price that was approved for each day."</p>
  </hgroup>
  <div class="field-row period">
    <Field label="First day" type="date" value={edit @first}/>
    <Field label="Last day" type="date" value={edit @last}/>
  </div>
  <dl class="stats">
    <div><dt>"Ster in all"</dt><dd>{@book.total.steres.with_commas()}</dd></div>
    <div><dt>"Amount in all"</dt><dd>{euros(@book.total.amount)}</dd></div>
  </dl>
  if @first is some(first) and @last is some(last) and last < first {
    <p class="alert warning">"The last day is before the first."</p>
  } else if @book.accounts.is_empty() {
    <p class="empty">"No wood has been reported for these days."</p>
  }
  for account in @book.accounts key account.resident_id else "" {
    <AccountLines account={account}/>
  }
}

fn euros(amount: Euros) -> Text {
  "€{(amount.units / 100).with_commas()}.{(amount.units % 100).zero_pad(2)}"
}

view AccountLines(account: Account) {
  live columns = [
    column("day", "Day", sortable: false),
    column("plot", "Plot", sortable: false),
    column("steres", "Ster", sortable: false, numeric: true),
    column("price", "Price", sortable: false, numeric: true),
    column("amount", "Amount", sortable: false, numeric: true),
  ]
  live table = data_table.table(account.lines, it => day_key(it.outing_id, it.place), @columns)

  <section class="account">
    <header>
      <h2>{account.name}</h2>
      <strong class="total">
        "{account.total.steres.with_commas()} Ster · {euros(account.total.amount)}"
      </strong>
    </header>
    if account.resident_id is none {
      <p class="muted">"These reports don't say who took what. Open one to correct it."</p>
    }
    <data_table.Table table={@table} label="Lines of {account.name}">
      view cell(line, field) {
        match field {
          "day" => <a class="row-link" href="/outings/{line.outing_id}">{locale.date(line.day)}</a>
          "plot" => "{line.plot}"
          "steres" => "{line.steres}"
          "price" => "{euros(line.price)}"
          else => "{euros(line.amount)}"
        }
      }
    </data_table.Table>
    if @table.page_count > 1 { <data_table.Footer table={@table}/> }
  </section>
}
