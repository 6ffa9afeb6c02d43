// One outing: where it stands, who brings what, and what has happened so far.
import avatar { Avatar }
import locale
import ../../share/stage { Stage, Step }
import ../../src/approved_days { UnreportedDay }
import ../../src/outings { Contact, Cover, OutingDetails, Terms }
import ./decision_buttons { WatchForMoves, is_own }
import ./kit_parts { ItemIcon }
import ./layout { Shell }
import ./listed_days { day_key, voided_days }
import ./next_step { NextStep, VoidedDayReport }
import ./outing_history { History, MessageForm }
import ./outing_parts { StageBadge, pair_text }
import ./report_list { ReportList }

view OutingScreen(id: Text) at "/outings/{id}" in Shell {
  live details = await Server.outings.one(id)
  live outing = @details.outing

  <WatchForMoves shown={some(above_buttons(@details, is_reporting: is_own(id)))}/>
  <title>"Outing to {@outing.plot}"</title>
  <header>
    <hgroup>
      <h1>{@outing.plot}</h1>
      <p>"{locale.date(@outing.terms.day, :full)} · {pair_text(@outing)}"</p>
    </hgroup>
    <StageBadge stage={@outing.stage}/>
  </header>
  <div class="sided">
    <div class="stack" style.--gap="2rem">
      for listed in voided_days(@outing) key day_key(id, listed.place) {
        <VoidedDayReport listed={listed}/>
      }
      <NextStep details={@details}/>
      <ReportList outing={@outing} reports={@details.reports} may_correct={@details.may_correct}/>
      <History outing={@outing} lines={@details.history}/>
      if not @outing.steps.is_empty() { <MessageForm outing_id={id}/> }
    </div>
    <aside class="stack">
      <Pair pair={@details.pair}/>
      if not @details.covers.is_empty() {
        <Packing covers={@details.covers}/>
      }
      <Directions details={@details}/>
    </aside>
  </div>
}

// All that's drawn above Accept and Approve, or decides whether they're there.
data AboveButtons {
  terms: Terms,
  stage: Stage,
  steps: List<Step>,
  names: (Text, Text, Text),  // of the plot and the pair
  obstacle: Text?,
  unreported: List<UnreportedDay>,
}

// A day that goes because the user `is_reporting` it is their own change.
fn above_buttons(details: OutingDetails, is_reporting: Bool) -> AboveButtons {
  outing = details.outing
  AboveButtons {
    terms: outing.terms,
    stage: outing.stage,
    steps: outing.steps,
    names: (outing.plot, outing.proposer, outing.partner),
    obstacle: details.obstacle,
    unreported: if is_reporting { [] } else { outing.unreported },
  }
}

view Pair(pair: [Contact]) {
  <div class="card stack pair" style.--gap="0.75rem">
    <h2>"The pair"</h2>
    for i, person in pair key i {
      <div class="person">
        <Avatar name={person.name}/>
        <div>
          <strong>{person.name}</strong>
          if not person.phone.is_blank() { <a href="tel:{dialed(person.phone)}">{person.phone}</a> }
        </div>
      </div>
    }
    <small class="muted">"In an emergency, call 112 first."</small>
  </div>
}

// A zero in parentheses is left out only after a country's code, as in +49 (0)171.
fn dialed(phone: Str) -> Text {
  keys = keys_in(phone)
  if keys.starts_with("+") or keys.starts_with("00") {
    keys_in(phone.replace("(0)", ""))
  } else {
    keys
  }
}

fn keys_in(phone: Str) -> Text { phone.bytes.filter(c => c is '0'..='9' | '+').utf8_lossy() }

view Packing(covers: [Cover]) {
  <div class="card">
    <h2>"Who brings what"</h2>
    <ul class="list covers">
      for cover in covers key cover.need.label() {
        <li>
          <ItemIcon item={cover.need}/>
          <div>
            <strong>{cover.need.label()}</strong>
            <small>{locale.list(cover.names, :disjunction)}</small>
          </div>
        </li>
      }
    </ul>
  </div>
}

view Directions(details: OutingDetails) {
  <div class="card stack" style.--gap="0.6rem">
    <h2>"Getting there"</h2>
    if not details.directions.is_blank() { <p class="prose">{details.directions}</p> }
    <a href="/plots/{details.outing.plot_id}">"See the plot"</a>
  </div>
}
