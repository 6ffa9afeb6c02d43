// Every plot in the forest.
import ../../src/plots
import ./layout { Layout }

view PlotsScreen() at "/" in Layout {
  live listed = await Server.plots.list()

  <header>
    <h1>"Plots"</h1>
    <button on.click={Server.sign_out("/")}>"Sign out"</button>
  </header>
  if @listed.is_empty() { <p class="empty">"No plots are open at the moment."</p> }
  <ul class="list">
    for plot in @listed { <li>{plot.details.name}</li> }
  </ul>
}
