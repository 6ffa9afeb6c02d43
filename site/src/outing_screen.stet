// One outing: where it stands, who brings what, and what has happened so far.
import icons { Icon }
import locale
import ../../src/outings { Cover, OutingDetails }
import ./kit_parts { ItemIcon }
import ./layout { Shell }
import ./next_step { NextStep }
import ./outing_history { History }
import ./outing_parts { StageBadge, pair_text }

view OutingScreen(id: Text) at "/outings/{id}" in Shell {
  live details = await Server.outings.one(id)
  live outing = @details.outing

  <title>"Outing to {@outing.plot}"</title>
  <header>
    <hgroup>
      <h1>{@outing.plot}</h1>
      <p>"{locale.date(@outing.terms.day, :full)} · {pair_text(@outing)}"</p>
    </hgroup>
    <StageBadge stage={@outing.stage}/>
  </header>
  <div class="sided">
    <div class="stack" style.--gap="2rem">
      <NextStep details={@details}/>
      <History lines={@details.history}/>
    </div>
    <aside class="stack">
      if @outing.stage.is_ahead and not @details.covers.is_empty() {
        <Packing covers={@details.covers}/>
      }
      <Directions details={@details}/>
    </aside>
  </div>
}

view Packing(covers: [Cover]) {
  <div class="card">
    <h2>"Who brings what"</h2>
    <ul class="list covers">
      for cover in covers key cover.need.label() {
        <li>
          <ItemIcon item={cover.need}/>
          <div>
            <strong>{cover.need.label()}</strong>
            <small>{locale.list(cover.names, :disjunction)}</small>
          </div>
        </li>
      }
    </ul>
  </div>
}

view Directions(details: OutingDetails) {
  <div class="card stack" style.--gap="0.6rem">
    <h2>"Getting there"</h2>
    if not details.directions.is_blank() { <p class="prose">{details.directions}</p> }
    <a href="/plots/{details.outing.plot_id}"><Icon name={icons.tree_pine}/>" See the plot"</a>
  </div>
}
