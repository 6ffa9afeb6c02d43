// Every plot in the forest.
import ../../src/account
import ../../src/plots
import ./layout { Shell }
import ./plot_forms { NewPlotDialog }
import ./plot_parts { PastPlotCards, PlotCards }

view PlotsScreen() at "/plots" in Shell {
  live me = await Server.account.me()
  live listed = await Server.plots.list()
  live open = @listed.filter(((plot, _)) => plot.is_open)
  live past = @listed.map(((plot, _)) => copy plot).filter(plot => not plot.is_open).reversed()
  var is_adding = false

  <title>"Plots"</title>
  <header>
    <hgroup>
      <h1>"Plots"</h1>
      <p>
        "The trees are already felled. Each plot is worked in pairs."
        if not @me.is_forester { " What you have is marked in green." }
      </p>
    </hgroup>
    if @me.is_forester {
      <button class="primary" on.click={@is_adding = true}>"List a plot"</button>
    }
  </header>
  if @open.is_empty() { <p class="empty">"No plots are open at the moment."</p> }
  <PlotCards plots={@open}/>
  if not @past.is_empty() {
    <h2>"No longer open"</h2>
    <PastPlotCards plots={@past}/>
  }
  if @is_adding { <NewPlotDialog on.close={@is_adding = false}/> }
}
