// Every plot in the forest.
import ../../src/plots
import ./layout { Shell }

view PlotsScreen() at "/" in Shell {
  live listed = await Server.plots.list()

  <h1>"Plots"</h1>
  if @listed.is_empty() { <p class="empty">"No plots are open at the moment."</p> }
  <ul class="list">
    for plot in @listed { <li>{plot.details.name}</li> }
  </ul>
}
