// A data_table searches its rows' fields, and can't read what a screen draws in the cells. So each
// row carries that text too.
import fields
import unicode
import extra/data_table { Column }

pub data Searchable<T> { record: T, shown: Text }

pub Searchable<T: fields.Fields> is fields.Fields

// `texts` is all that the record's cells say, apart from their buttons.
pub fn searchable<T: Copy + Owned>(record: T, texts: [Text]) -> Searchable<T> {
  var shown = ""
  for c in texts.join(" ").chars {
    if not unicode.is_default_ignorable(c) { shown.push_char(c) }
  }

  Searchable { record, shown }
}

// Has the search read that text, whichever of the columns are hidden.
pub fn searching_shown(columns: [Column]) -> List<Column> {
  columns.map(it => Column { ..it, also_shows: it.also_shows + ["shown"] })
}
