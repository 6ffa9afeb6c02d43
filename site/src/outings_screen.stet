// A resident's own outings, or for a forester, everyone's.
import locale
import extra/data_table { DataTable, FilterOption, column }
import ../../share/stage { Stage }
import ../../src/outings
import ./layout { Shell }
import ./outing_parts { StageBadge, pair_text }

view OutingsScreen() at "/outings" in Shell {
  live all = await Server.outings.list()
  live stages = Stage.all.map(it => FilterOption { value: it.name, label: it.label })
  live columns = [
    column("plot", "Plot"),
    column("terms.day", "Day"),
    column("proposer", "Pair", also_shows: ["partner"]),
    column("stage", "Status", options: @stages),
  ]
  live table = data_table.table(@all, it => it.terms.id, @columns, default_sort: "-terms.day")

  <title>"Outings"</title>
  <h1>"Outings"</h1>
  <DataTable table={@table} label="All outings" empty="No outing has been proposed yet.">
    view cell(outing, field) {
      match field {
        "plot" => <a class="row-link" href="/outings/{outing.terms.id}">{outing.plot}</a>
        "terms.day" => "{locale.date(outing.terms.day, :short_weekday)}, {locale.date(outing.terms.day)}"
        "proposer" => "{pair_text(outing)}"
        else => <StageBadge stage={outing.stage}/>
      }
    }
  </DataTable>
}
