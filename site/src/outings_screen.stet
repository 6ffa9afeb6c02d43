// A resident's own outings, or for a forester, everyone's.
import locale
import extra/data_table { DataTable, FilterOption, column }
import ../../share/stage { Stage }
import ../../src/outings { ListedOuting }
import ./layout { Shell }
import ./outing_parts { StageBadge, pair_text }
import ./searchable { searchable, searching_shown }

view OutingsScreen() at "/outings" in Shell {
  live all = await Server.outings.list()
  live stages = Stage.all.map(it => FilterOption { value: it.name, label: it.label })
  live columns = searching_shown([
    column("record.plot", "Plot"),
    column("record.terms.day", "Day"),
    column("record.proposer", "Pair", also_shows: ["record.partner"]),
    column("record.stage", "Status", options: @stages),
  ])
  live rows = @all.map(it => searchable(it, [it.plot, full_day(it), pair_text(it), it.stage.label]))
  live table =
    data_table.table(@rows, it => it.record.terms.id, @columns, default_sort: "-record.terms.day")

  <title>"Outings"</title>
  <h1>"Outings"</h1>
  <DataTable table={@table} label="All outings" empty="No outing has been proposed yet.">
    view cell(row, field) {
      outing = row.record
      match field {
        "record.plot" => <a class="row-link" href="/outings/{outing.terms.id}">{outing.plot}</a>
        "record.terms.day" => "{full_day(outing)}"
        "record.proposer" => "{pair_text(outing)}"
        else => <StageBadge stage={outing.stage}/>
      }
    }
  </DataTable>
}

fn full_day(outing: ListedOuting) -> Text {
  "{locale.date(outing.terms.day, :short_weekday)}, {locale.date(outing.terms.day)}"
}
