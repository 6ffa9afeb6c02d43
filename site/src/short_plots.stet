// The plots that hold more wood for outings than they have left.
import ../../src/plots { ShortPlot }

pub view ShortPlots(all: [ShortPlot]) {
  if all.is_empty() { return }

  <aside class="card stack short" style.--gap="0.5rem" aria-label="Short of wood">
    <h2>"Short of wood"</h2>
    <p class="muted">"Nothing on these plots can be agreed or approved while they're short."</p>
    <ul class="list">
      for plot in all {
        <li>
          <div>
            <a href="/plots/{plot.id}">{plot.name}</a>
            <small class="danger">"Short by {plot.shortfall} Ster"</small>
          </div>
        </li>
      }
    </ul>
  </aside>
}
