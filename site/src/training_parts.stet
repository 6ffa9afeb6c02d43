// The ways that a certificate is drawn, and the forester's buttons for deciding on one.
import calls
import widgets/toasts
import ../../src/training { Standing, Training }
import ./decision_buttons { DecisionButton, as_own }
import ./reason_dialog { ReasonDialog }

pub view StandingBadge(standing: Standing) {
  <span
    class="badge"
    class.warning={standing is :waiting}
    class.success={standing is :verified}
    class.danger={standing is :refused}
  >
    {standing.label}
  </span>
}

pub fn refusal_text(sent: Training) -> Text? {
  "Last refused or taken back: {try sent.latest_refusal}"
}

pub view LatestRefusal(sent: Training) {
  text = refusal_text(sent) else return

  <p class="danger prose">{text}</p>
}

pub const not_admitted = "Not admitted"

pub view ReviewButtons(sent: Training) {
  live decision = calls.deciding_on(sent)
  live subject = "{sent.name}'s {sent.course.label.lower_ascii()}"
  live verb = if sent.standing is :verified { "Revoke" } else { "Refuse" }
  var is_refusing = false

  fn verify() {
    await as_own(sent.resident_id, () => await Server.training.verify(@decision.seen))
    toasts.show("{@subject} is verified.", kind: :success)
  }

  <div class="row">
    if not sent.is_admitted {
      <small class="muted">{not_admitted}</small>
    } else if sent.standing is not :verified {
      <DecisionButton class="small" aria-label="Verify {@subject}" on.decide={await verify()}>
        "Verify"
      </DecisionButton>
    }
    if sent.standing is not :refused {
      <button class="small ghost" aria-label="{@verb} {@subject}" on.click={@is_refusing = true}>
        {@verb}
      </button>
    }
  </div>
  if @is_refusing {
    <ReasonDialog
      title="{@verb} {@subject}?"
      detail="They'll see your reason. Any coming outing that depends on this training will be cancelled."
      accept="{@verb} it"
      on.confirm={
        await as_own(sent.resident_id, () => await Server.training.refuse(@decision.seen, value))
      }
      on.close={@is_refusing = false}
    />
  }
}
