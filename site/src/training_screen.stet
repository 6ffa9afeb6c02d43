// The forester's table of everyone's training.
import extra/data_table { DataTable, FilterOption, column }
import ../../src/training { Standing, Training }
import ./decision_buttons { WatchForMoves, is_own }
import ./layout { Shell }
import ./searchable { searchable, searching_shown }
import ./training_parts { LatestRefusal, ReviewButtons, StandingBadge, not_admitted, refusal_text }

view TrainingScreen() at "/training" in Shell {
  live all = await Server.training.to_review()
  live standings = Standing.all.map(it => FilterOption { value: it.name, label: it.label })
  live columns = searching_shown([
    column("record.name", "Resident"),
    column("record.course", "Course"),
    column("record.evidence", "Certificate", sortable: false, cell_class: "wrap"),
    column("record.standing", "Status", options: @standings),
    data_table.actions_column("Decision", width: 190),
  ])
  live table = data_table.table(
    @all.map(it => searchable(it, row_texts(it))),
    it => "{it.record.resident_id} {it.record.course.name}",
    @columns,
    default_sort: "record.standing,record.name",
  )

  <WatchForMoves shown={some(@all.filter(it => not is_own(it.resident_id)))}/>
  <title>"Training"</title>
  <header>
    <hgroup>
      <h1>"Training"</h1><p>"A course only counts toward a plot once you've verified it."</p>
    </hgroup>
  </header>
  <DataTable table={@table} label="Certificates" empty="Nobody has sent in a certificate yet.">
    view cell(row, field) {
      sent = row.record
      match field {
        "record.name" => <strong>{sent.name}</strong>
        "record.course" => "{sent.course.label}"
        "record.evidence" => <div>"{sent.evidence}"<LatestRefusal sent={sent}/></div>
        "record.standing" => <StandingBadge standing={sent.standing}/>
        else => <ReviewButtons sent={sent}/>
      }
    }
  </DataTable>
}

fn row_texts(sent: Training) -> List<Text> {
  refusal = refusal_text(sent) else ""
  admission = if sent.is_admitted { "" } else { not_admitted }
  [sent.name, sent.course.label, sent.evidence, refusal, sent.standing.label, admission]
}
