// Every plot in the forest.
import locale
import ../../share/wood { price_text }
import ../../src/account
import ../../src/plots { Fit, ListedPlot }
import ./kit_parts { Chips }
import ./layout { Shell }
import ./plot_forms { NewPlotDialog }
import ./woodpile { Woodpile }

view PlotsScreen() at "/plots" in Shell {
  live me = await Server.account.me()
  live listed = await Server.plots.list()
  live open = @listed.filter(((plot, _)) => plot.is_open)
  live past = @listed.filter(((plot, _)) => not plot.is_open).reversed()
  var is_adding = false

  <title>"Plots"</title>
  <header>
    <hgroup>
      <h1>"Plots"</h1>
      <p>
        "The trees are already felled. Each plot is worked in pairs."
        if not @me.is_forester { " What you have is marked in green." }
      </p>
    </hgroup>
    if @me.is_forester {
      <button class="primary" on.click={@is_adding = true}>"List a plot"</button>
    }
  </header>
  if @open.is_empty() { <p class="empty">"No plots are open at the moment."</p> }
  <PlotCards plots={@open}/>
  if not @past.is_empty() {
    <h2>"No longer open"</h2>
    <div class="plots past">
      for (plot, _) in @past key plot.id { <PlotCard plot={plot}/> }
    </div>
  }
  if @is_adding { <NewPlotDialog on.close={@is_adding = false}/> }
}

pub view PlotCards(plots: [(ListedPlot, Fit?)]) {
  <div class="plots open">
    for (plot, fit) in plots key plot.id { <PlotCard plot={plot} fit={fit}/> }
  </div>
}

view PlotCard(plot: ListedPlot, fit: Fit? = none) {
  <article class="card plot">
    <Woodpile species={plot.details.species} steres={plot.steres_left}/>
    <div class="words">
      <hgroup>
        <h3><a href="/plots/{plot.id}">{plot.details.name}</a></h3>
        <p>{summary(plot)}</p>
      </hgroup>
      <Supply plot={plot}/>
      <Chips items={plot.details.needs.items()} marked={fit?.brought else []} mark="you have this"/>
      if fit?.partner_count is some(count) {
        <p class="status" class.success={count > 0}>
          if count == 0 {
            "No partner yet"
          } else {
            "{count.with_noun("possible partner", "possible partners")}"
          }
        </p>
      }
    </div>
  </article>
}

pub view Supply(plot: ListedPlot) {
  <p class="supply">
    if plot.steres_free == 0 {
      <span class="badge warning">"No wood free"</span>
    } else {
      "{plot.steres_free} Ster free"
    }
    " · {price_text(plot.details.price)}"
  </p>
}

pub fn summary(plot: ListedPlot) -> Text {
  details = plot.details
  "{details.species.label} · {plot.steres_left} Ster left · until {locale.date(details.last_day)}"
}
