// One plot, what it requires, and who could work it.
import calls { Seen }
import widgets/dialog
import ../../src/account
import ../../src/outings
import ../../src/partners
import ../../src/plots { ListedPlot, Reopened }
import ./kit_parts { ItemIcon }
import ./layout { Shell }
import ./listed_days { own_days }
import ./outing_parts { OutingGroup }
import ./partner_list { PartnerList }
import ./plot_forms { EditPlotDialog }
import ./plot_parts { Supply, summary }
import ./reopened_dialog { ReopenedDialog }
import ./woodpile { Woodpile }

view PlotScreen(id: Text) at "/plots/{id}" in Shell {
  live me = await Server.account.me()
  live plot = await Server.plots.one(id)
  live search = await Server.partners.search(id)
  live all_outings = await Server.outings.list()
  live planned = @all_outings.filter(it => it.plot_id == id and it.stage.is_ahead)

  <title>{@plot.details.name}</title>
  <header>
    <hgroup><h1>{@plot.details.name}</h1><p>{summary(@plot)}</p><Supply plot={@plot}/></hgroup>
    if not @plot.is_open {
      <span class="badge warning">
        if @plot.is_closed { "Closed" } else { "Past its last day" }
      </span>
    }
    if @me.is_forester { <ForesterButtons plot={@plot} key={id}/> }
  </header>
  <div class="sided">
    <div class="stack" style.--gap="2rem">
      if not @me.is_admitted {
        <p class="alert">"You can look for a partner once the forester has admitted you."</p>
      }
      <OutingGroup
        title={if @me.is_forester { "Coming outings" } else { "Your outings here" }}
        days={own_days(@planned)}
        empty={
          if @search is none and @me.is_admitted { "Nothing is planned on this plot." } else { "" }
        }
      />
      if @search is some(search) { <PartnerList plot_id={id} search={search}/> }
    </div>
    <About plot={@plot}/>
  </div>
}

view About(plot: ListedPlot) {
  live needs = plot.details.needs.items()

  <aside class="card about">
    <Woodpile species={plot.details.species} steres={plot.steres_left}/>
    <div class="stack">
      <h2>"What it takes"</h2>
      if @needs.is_empty() { <p class="muted">"Just two pairs of hands."</p> }
      <ul class="list needs">
        for need in @needs key need.label() {
          <li><ItemIcon item={need}/><div><strong>{need.label()}</strong></div></li>
        }
      </ul>
      if not plot.details.directions.is_blank() {
        <h2>"Directions and hazards"</h2>
        <p class="prose">{plot.details.directions}</p>
      }
    </div>
  </aside>
}

view ForesterButtons(plot: ListedPlot) {
  var is_editing = false
  var reopened: List<Reopened>? = none

  // How many of the plot's closings and reopenings the forester knows of.
  var known_switches = 0

  task catch_up { @known_switches = plot.switches }

  // One more shows in the button that they press, but two leave the screen looking as it did.
  fn set_closed(is_closed: Bool) {
    seen = min(plot.switches, @known_switches + 1)

    // allow(unchecked-edit): `calls.deciding_on` would also stop a press after that one change.
    @reopened = await Server.plots.set_closed(plot.id, is_closed, Seen.of(seen)) catch e {
      if e.code == "changed_elsewhere" { catch_up.restart() }
      fail e
    }

    @known_switches = seen + 1
  }

  fn close() {
    detail = "Its coming outings will be cancelled. Reopening it brings back those for later days that can still go ahead."
    if await dialog.confirm(
      "Close {plot.details.name}?",
      detail: detail,
      accept: "Close it",
      is_destructive: true,
    ) {
      await set_closed(true)
    }
  }

  <button on.click={@is_editing = true}>"Edit plot"</button>
  if plot.is_closed {
    <button on.click={await set_closed(false)}>"Reopen plot"</button>
  } else {
    <button on.click={await close()}>"Close plot"</button>
  }
  if @is_editing {
    <EditPlotDialog listed={plot} on.close={@is_editing = false}/>
  }
  if @reopened is some(told) {
    <ReopenedDialog plot={plot.details.name} outings={told} on.close={@reopened = none}/>
  }
}
