// Where an outing stands, and the buttons for whatever the user may do about it.
import calls
import icons { Icon }
import ../../share/stage { Stage }
import ../../share/wood { Split }
import ../../src/outings { ListedOuting, OutingDetails, UnreportedDay }
import ../../src/planning
import ../../src/reports
import ./day_dialog { DayDialog, Plan }
import ./decision_buttons { DecisionButton, as_own }
import ./outing_parts { day_text, name_in, shares_text }
import ./reason_dialog { ReasonDialog }
import ./report_fields { TakenFields }

pub view NextStep(details: OutingDetails) {
  live outing = details.outing
  live steps = @outing.steps
  live decision = calls.deciding_on(@outing.terms)
  live way_out = if @steps.has(:accept) {
    "Decline"
  } else if @steps.has(:approve) {
    "Refuse"
  } else {
    "Call off"
  }

  var is_calling_off = false
  var is_suggesting = false

  <div class="card stack">
    if milestones_passed(@outing.stage) is some(passed) { <Progress passed={passed}/> }
    <p class="situation" role="status">{situation(@outing)}</p>
    <p>
      "Planned: "
      <strong class="deal">
        {shares_text(@outing, @outing.terms.shares, @outing.terms.price)}
      </strong>
    </p>
    if details.obstacle is some(obstacle) { <p class="alert warning">{obstacle}</p> }
    if @steps.has(:report_back) {
      <form class="report" on.submit={await Server.planning.report_back(@decision.seen, form)}>
        <TakenFields outing={@outing}/>
        <button class="primary">"Both are back"</button>
      </form>
    }
    if not @steps.is_empty() {
      <div class="row">
        if @steps.has(:accept) and details.obstacle is none {
          <DecisionButton class="primary" on.decide={await Server.planning.accept(@decision.seen)}>
            "Accept"
          </DecisionButton>
        }
        if @steps.has(:approve) {
          <DecisionButton class="primary" on.decide={await Server.planning.approve(@decision.seen)}>
            "Approve"
          </DecisionButton>
        }
        if @steps.has(:suggest) {
          <button on.click={@is_suggesting = true}>"Suggest another day or shares"</button>
        }
        if @steps.has(:call_off) {
          <button on.click={@is_calling_off = true}>{@way_out}</button>
        }
      </div>
    }
  </div>
  if @is_suggesting {
    <DayDialog
      title="Another day or other shares"
      detail="Either has to be agreed and approved afresh."
      plot_id={@outing.plot_id}
      partner_id={details.other_id}
      partner={name_in(@outing, details.other_id)}
      plan={plan_in(details)}
      on.propose={
        await Server.planning.suggest(@decision.seen, value.0, value.1)
        @is_suggesting = false
      }
      on.close={@is_suggesting = false}
    />
  }
  if @is_calling_off {
    <ReasonDialog
      title="{@way_out} this outing?"
      detail="The others will see your reason."
      accept="{@way_out} the outing"
      on.confirm={await Server.planning.call_off(@decision.seen, value)}
      on.close={@is_calling_off = false}
    />
  }
}

fn plan_in(details: OutingDetails) -> Plan {
  (terms, stage) = (details.outing.terms, details.outing.stage)
  portions = terms.shares?.portions() else []
  Plan {
    outing_id: terms.id,
    day: if stage is :proposed | :agreed | :approved { terms.day } else { none },
    is_booked: stage is :agreed | :approved,
    own_share: portions.first_where(it => it.resident_id != details.other_id)?.steres,
    other_share: portions.first_where(it => it.resident_id == details.other_id)?.steres,
  }
}

pub view VoidedDayReport(outing: ListedOuting, voided: UnreportedDay) {
  live day = day_text(voided.day)

  fn report(taken: Split) {
    id = outing.terms.id
    await as_own(id, () => await Server.reports.report_voided_day(id, voided.place, taken))
  }

  <div class="card stack">
    <p class="situation">
      "{@day} was {voided.how.label.lower_ascii()}, and nobody has reported that both are back."
    </p>
    <p>
      "Planned: " <strong class="deal">{shares_text(outing, voided.shares, voided.price)}</strong>
    </p>
    // allow(unchecked-edit): only the pair's ids are filled in, and a day takes one report.
    <form class="report" on.submit={await report(form)}>
      <TakenFields outing={outing} when=" on {@day}"/>
      <button class="primary">"Both are back from {@day}"</button>
    </form>
    <small class="muted">"Enter 0 for each if nobody set out."</small>
  </div>
}

fn situation(outing: ListedOuting) -> Text {
  match outing.stage {
    :proposed if outing.steps.has(:accept) =>
      "{outing.proposer} would like to work this plot with you."
    :proposed => "Waiting for {outing.partner} to answer."
    :agreed if outing.steps.has(:approve) =>
      "Both have agreed, and between them they have all that the plot takes."
    :agreed => "You've both agreed. Don't set out until the forester has approved."
    :approved => "Approved for these two together, on this day only."
    :under_way =>
      "Today's the day. Nobody works alone, so stay together, and report here afterward."
    :overdue => "The day has passed, and nobody has reported that both are back."
    :done => "Both are back."
    :expired => "The day passed without an approval."
    :declined | :rejected | :cancelled => "This outing is off. The reason is below."
  }
}

const milestones: List<Text> = ["Proposed", "Agreed", "Approved", "Back home"]

table milestones_passed(stage: Stage) -> Int? {
  :proposed                           => 1
  :agreed                             => 2
  :approved or :under_way or :overdue => 3
  :done                               => 4
  else                                => none
}

view Progress(passed: Int) {
  <ol class="milestones" aria-label="Progress">
    for i, milestone in milestones key i {
      <li class.passed={i < passed} aria-current={if i + 1 == passed { "step" }}>
        <span class="dot" aria-hidden="true">
          if i < passed { <Icon name={icons.check}/> } else { "{i + 1}" }
        </span>
        <span class="word">{milestone}</span>
      </li>
    }
  </ol>
}
