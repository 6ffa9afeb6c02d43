// Where an outing stands, and the buttons for whatever the user may do about it.
import calls
import icons { Icon }
import ../../share/stage { Stage }
import ../../share/wood { Split }
import ../../src/outings { ListedOuting, OutingDetails }
import ../../src/planning
import ../../src/reports
import ./day_dialog { DayDialog, Plan }
import ./decision_buttons { DecisionButton, as_own }
import ./listed_days { ListedDay, own_day }
import ./outing_parts { day_text, name_in, planned_text }
import ./reason_dialog { ReasonDialog }
import ./report_fields { TakenFields }

pub view NextStep(details: OutingDetails) {
  live outing = details.outing
  live own = own_day(@outing)
  live steps = @outing.steps
  live decision = calls.deciding_on(@outing.terms)
  live way_out = if @steps.has(:accept) {
    "Decline"
  } else if @steps.has(:approve) {
    "Refuse"
  } else {
    "Call off"
  }

  var is_calling_off = false
  var is_suggesting = false

  <div class="card stack">
    if milestones_passed(@outing.stage) is some(passed) { <Progress passed={passed}/> }
    <p class="situation" role="status">{situation(@outing)}</p>
    <Planned listed={@own}/>
    if details.obstacle is some(obstacle) { <p class="alert warning">{obstacle}</p> }
    if @steps.has(:report_back) {
      <ReportForm
        listed={@own}
        on.report={await Server.planning.report_back(@decision.seen, value)}
      />
    }
    if not @steps.is_empty() {
      <div class="row">
        if @steps.has(:accept) and details.obstacle is none {
          <DecisionButton class="primary" on.decide={await Server.planning.accept(@decision.seen)}>
            "Accept"
          </DecisionButton>
        }
        if @steps.has(:approve) {
          <DecisionButton class="primary" on.decide={await Server.planning.approve(@decision.seen)}>
            "Approve"
          </DecisionButton>
        }
        if @steps.has(:suggest) {
          <button on.click={@is_suggesting = true}>"Suggest another day or shares"</button>
        }
        if @steps.has(:call_off) {
          <button on.click={@is_calling_off = true}>{@way_out}</button>
        }
      </div>
    }
  </div>
  if @is_suggesting {
    <DayDialog
      title="Another day or other shares"
      detail="Either has to be agreed and approved afresh."
      plot_id={@outing.plot_id}
      partner_id={details.other_id}
      partner={name_in(@outing, details.other_id)}
      plan={plan_in(details)}
      on.propose={
        await Server.planning.suggest(@decision.seen, value.0, value.1)
        @is_suggesting = false
      }
      on.close={@is_suggesting = false}
    />
  }
  if @is_calling_off {
    <ReasonDialog
      title="{@way_out} this outing?"
      detail="The others will see your reason."
      accept="{@way_out} the outing"
      on.confirm={await Server.planning.call_off(@decision.seen, value)}
      on.close={@is_calling_off = false}
    />
  }
}

fn plan_in(details: OutingDetails) -> Plan {
  (terms, stage) = (details.outing.terms, details.outing.stage)
  portions = terms.shares?.portions() else []
  Plan {
    outing_id: terms.id,
    day: if stage is :proposed | :agreed | :approved { terms.day } else { none },
    is_booked: stage is :agreed | :approved,
    own_share: portions.first_where(it => it.resident_id != details.other_id)?.steres,
    other_share: portions.first_where(it => it.resident_id == details.other_id)?.steres,
  }
}

pub view VoidedDayReport(listed: ListedDay) {
  (some(place), some(how)) = (listed.place, listed.voiding) else return
  id = listed.outing.terms.id

  <div class="card stack">
    <p class="situation">
      "{day_text(listed.day)} was {how.label.lower_ascii()}, and nobody has reported that both are back."
    </p>
    <Planned listed={listed}/>
    <ReportForm
      listed={listed}
      on.report={await as_own(id, () => await Server.reports.report_voided_day(id, place, value))}
    />
    <small class="muted">"Enter 0 for each if nobody set out."</small>
  </div>
}

view Planned(listed: ListedDay) {
  <p>"Planned: " <strong class="deal">{planned_text(listed)}</strong></p>
}

// A voided day's labels name it, since a screen can have several of these.
view ReportForm(listed: ListedDay, on.report: Split) {
  live named_day: Text? = if listed.voiding is none { none } else { day_text(listed.day) }

  fn report(taken: Split) { await on.report(taken) }

  // allow(unchecked-edit): only the pair's ids are filled in, and a day takes one report.
  <form class="report" on.submit={await report(form)}>
    <TakenFields outing={listed.outing} when={@named_day.map(day => Text(" on {day}")) else ""}/>
    <button class="primary">
      if @named_day is some(day) { "Both are back from {day}" } else { "Both are back" }
    </button>
  </form>
}

fn situation(outing: ListedOuting) -> Text {
  match outing.stage {
    :proposed if outing.steps.has(:accept) =>
      "{outing.proposer} would like to work this plot with you."
    :proposed => "Waiting for {outing.partner} to answer."
    :agreed if outing.steps.has(:approve) =>
      "Both have agreed, and between them they have all that the plot takes."
    :agreed => "You've both agreed. Don't set out until the forester has approved."
    :approved => "Approved for these two together, on this day only."
    :under_way =>
      "Today's the day. Nobody works alone, so stay together, and report here afterward."
    :overdue => "The day has passed, and nobody has reported that both are back."
    :done => "Both are back."
    :expired => "The day passed without an approval."
    :declined | :rejected | :cancelled => "This outing is off. The reason is below."
  }
}

const milestones: List<Text> = ["Proposed", "Agreed", "Approved", "Back home"]

table milestones_passed(stage: Stage) -> Int? {
  :proposed                           => 1
  :agreed                             => 2
  :approved or :under_way or :overdue => 3
  :done                               => 4
  else                                => none
}

view Progress(passed: Int) {
  <ol class="milestones" aria-label="Progress">
    for i, milestone in milestones key i {
      <li class.passed={i < passed} aria-current={if i + 1 == passed { "step" }}>
        <span class="dot" aria-hidden="true">
          if i < passed { <Icon name={icons.check}/> } else { "{i + 1}" }
        </span>
        <span class="word">{milestone}</span>
      </li>
    }
  </ol>
}
