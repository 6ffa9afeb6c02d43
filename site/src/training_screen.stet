// The forester's table of everyone's training.
import calls
import extra/data_table { DataTable, FilterOption, column }
import widgets/toasts
import ../../src/training { Standing, Training }
import ./decision_buttons { DecisionButton, as_own, is_own, watch }
import ./layout { Shell }
import ./reason_dialog { ReasonDialog }
import ./searchable { searchable, searching_shown }

view TrainingScreen() at "/training" in Shell {
  live all = await Server.training.to_review()
  live _moves = watch(some(@all.filter(it => not is_own(it.resident_id))))
  live standings = Standing.all.map(it => FilterOption { value: it.name, label: it.label })
  live columns = searching_shown([
    column("record.name", "Resident"),
    column("record.course", "Course"),
    column("record.evidence", "Certificate", sortable: false, cell_class: "wrap"),
    column("record.standing", "Status", options: @standings),
    data_table.actions_column("Decision", width: 190),
  ])
  live table = data_table.table(
    @all.map(it => searchable(it, row_texts(it))),
    it => "{it.record.resident_id} {it.record.course.name}",
    @columns,
    default_sort: "record.standing,record.name",
  )

  <title>"Training"</title>
  <header>
    <hgroup>
      <h1>"Training"</h1><p>"A course only counts toward a plot once you've verified it."</p>
    </hgroup>
  </header>
  <DataTable table={@table} label="Certificates" empty="Nobody has sent in a certificate yet.">
    view cell(row, field) {
      sent = row.record
      match field {
        "record.name" => <strong>{sent.name}</strong>
        "record.course" => "{sent.course.label}"
        "record.evidence" => <div>"{sent.evidence}"<LatestRefusal sent={sent}/></div>
        "record.standing" => <StandingBadge standing={sent.standing}/>
        else => <ReviewButtons sent={sent}/>
      }
    }
  </DataTable>
}

fn row_texts(sent: Training) -> List<Text> {
  refusal = refusal_text(sent) else ""
  admission = if sent.is_admitted { "" } else { not_admitted }
  [sent.name, sent.course.label, sent.evidence, refusal, sent.standing.label, admission]
}

fn refusal_text(sent: Training) -> Text? { "Last refused or taken back: {try sent.latest_refusal}" }

const not_admitted = "Not admitted"

pub view StandingBadge(standing: Standing) {
  <span
    class="badge"
    class.warning={standing is :waiting}
    class.success={standing is :verified}
    class.danger={standing is :refused}
  >
    {standing.label}
  </span>
}

pub view LatestRefusal(sent: Training) {
  text = refusal_text(sent) else return

  <p class="danger prose">{text}</p>
}

pub view ReviewButtons(sent: Training) {
  live decision = calls.deciding_on(sent)
  live subject = "{sent.name}'s {sent.course.label.lower_ascii()}"
  live verb = if sent.standing is :verified { "Revoke" } else { "Refuse" }
  var is_refusing = false

  fn verify() {
    await as_own(sent.resident_id, () => await Server.training.verify(@decision.seen))
    toasts.show("{@subject} is verified.", kind: :success)
  }

  <div class="row">
    if not sent.is_admitted {
      <small class="muted">{not_admitted}</small>
    } else if sent.standing is not :verified {
      <DecisionButton class="small" aria-label="Verify {@subject}" on.decide={await verify()}>
        "Verify"
      </DecisionButton>
    }
    if sent.standing is not :refused {
      <button class="small ghost" aria-label="{@verb} {@subject}" on.click={@is_refusing = true}>
        {@verb}
      </button>
    }
  </div>
  if @is_refusing {
    <ReasonDialog
      title="{@verb} {@subject}?"
      detail="They'll see your reason. Any coming outing that depends on this training will be cancelled."
      accept="{@verb} it"
      on.confirm={
        await as_own(sent.resident_id, () => await Server.training.refuse(@decision.seen, value))
      }
      on.close={@is_refusing = false}
    />
  }
}
