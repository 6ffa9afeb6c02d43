// The forester's table of everyone's training.
import calls
import extra/data_table { DataTable, FilterOption, column }
import widgets/toasts
import ../../src/training { Standing, Training }
import ./decision_buttons { DecisionButton, as_own, is_own, watch }
import ./layout { Shell }
import ./reason_dialog { ReasonDialog }

view TrainingScreen() at "/training" in Shell {
  live all = await Server.training.to_review()
  live _moves = watch(some(@all.filter(it => not is_own(it.resident_id))))
  live standings = Standing.all.map(it => FilterOption { value: it.name, label: it.label })
  live columns = [
    column("name", "Resident"),
    column("course", "Course"),
    column("evidence", "Certificate", sortable: false, cell_class: "wrap"),
    column("standing", "Status", options: @standings),
    data_table.actions_column("Decision", width: 190),
  ]
  live table = data_table.table(
    @all,
    it => "{it.resident_id} {it.course.name}",
    @columns,
    default_sort: "standing,name",
  )

  <title>"Training"</title>
  <header>
    <hgroup>
      <h1>"Training"</h1><p>"A course only counts toward a plot once you've verified it."</p>
    </hgroup>
  </header>
  <DataTable table={@table} label="Certificates" empty="Nobody has sent in a certificate yet.">
    view cell(row, field) {
      match field {
        "name" => <strong>{row.name}</strong>
        "course" => "{row.course.label}"
        "evidence" => <div>"{row.evidence}"<LatestRefusal sent={row}/></div>
        "standing" => <StandingBadge standing={row.standing}/>
        else => <ReviewButtons sent={row}/>
      }
    }
  </DataTable>
}

pub view StandingBadge(standing: Standing) {
  <span
    class="badge"
    class.warning={standing is :waiting}
    class.success={standing is :verified}
    class.danger={standing is :refused}
  >
    {standing.label}
  </span>
}

pub view LatestRefusal(sent: Training) {
  reason = sent.latest_refusal else return

  <p class="danger prose">"Last refused or taken back: {reason}"</p>
}

pub view ReviewButtons(sent: Training) {
  live decision = calls.deciding_on(sent)
  live subject = "{sent.name}'s {sent.course.label.lower_ascii()}"
  live verb = if sent.standing is :verified { "Revoke" } else { "Refuse" }
  var is_refusing = false

  fn verify() {
    await as_own(sent.resident_id, () => await Server.training.verify(@decision.seen))
    toasts.show("{@subject} is verified.", kind: :success)
  }

  <div class="row">
    if not sent.is_admitted {
      <small class="muted">"Not admitted"</small>
    } else if sent.standing is not :verified {
      <DecisionButton class="small" aria-label="Verify {@subject}" on.decide={await verify()}>
        "Verify"
      </DecisionButton>
    }
    if sent.standing is not :refused {
      <button class="small ghost" aria-label="{@verb} {@subject}" on.click={@is_refusing = true}>
        {@verb}
      </button>
    }
  </div>
  if @is_refusing {
    <ReasonDialog
      title="{@verb} {@subject}?"
      detail="They'll see your reason. Any coming outing that depends on this training will be cancelled."
      accept="{@verb} it"
      on.confirm={
        await as_own(sent.resident_id, () => await Server.training.refuse(@decision.seen, value))
      }
      on.close={@is_refusing = false}
    />
  }
}
