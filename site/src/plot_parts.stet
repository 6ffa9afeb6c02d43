// The ways that a plot and its wood are drawn.
import locale
import ../../share/wood { price_text }
import ../../src/plots { Fit, ListedPlot }
import ./kit_parts { Chips }
import ./woodpile { Woodpile }

pub view PlotCards(plots: [(ListedPlot, Fit?)]) {
  <div class="plots open">
    for (plot, fit) in plots key plot.id { <PlotCard plot={plot} fit={fit}/> }
  </div>
}

// For plots that are no longer open, which suit nobody.
pub view PastPlotCards(plots: [ListedPlot]) {
  <div class="plots past">
    for plot in plots { <PlotCard plot={plot}/> }
  </div>
}

view PlotCard(plot: ListedPlot, fit: Fit? = none) {
  <article class="card plot">
    <Woodpile species={plot.details.species} steres={plot.steres_left}/>
    <div class="words">
      <hgroup>
        <h3><a href="/plots/{plot.id}">{plot.details.name}</a></h3>
        <p>{summary(plot)}</p>
      </hgroup>
      <Supply plot={plot}/>
      <Chips items={plot.details.needs.items()} marked={fit?.brought else []} mark="you have this"/>
      if fit?.partner_count is some(count) {
        <p class="status" class.success={count > 0}>
          if count == 0 {
            "No partner yet"
          } else {
            "{count.with_noun("possible partner", "possible partners")}"
          }
        </p>
      }
    </div>
  </article>
}

pub view Supply(plot: ListedPlot) {
  <p class="supply">
    if plot.steres_free == 0 {
      <span class="badge warning">"No wood free"</span>
    } else {
      "{plot.steres_free} Ster free"
    }
    " · {price_text(plot.details.price)}"
  </p>
}

pub fn summary(plot: ListedPlot) -> Text {
  details = plot.details
  "{details.species.label} · {plot.steres_left} Ster left · until {locale.date(details.last_day)}"
}
