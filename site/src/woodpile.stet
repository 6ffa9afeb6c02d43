// A picture of how much wood a plot has left, with one log for each Ster.
import ../../share/wood { Species }

// The number of logs in each layer of a full pile, from the ground up.
const layers = [10, 9, 8, 7]

pub view Woodpile(species: Species, steres: Int) {
  <svg class="woodpile wood-{species.name}" viewBox="0 0 300 100" aria-hidden="true">
    <path
      class="tree"
      d="M24 22l13 26h-7l15 30H28v14h-8V78H3l15-30h-7zM277 36l11 21h-6l12 23h-14v12h-6V80h-14l12-23h-6z"
    />
    <rect class="ground" y="90" width="300" height="10"/>
    for i, (x, y) in log_centers(steres) key i {
      <g class="log">
        <circle class="end" cx={x} cy={y} r="9"/>
        <circle class="ring" cx={x} cy={y} r={4 + i % 2}/>
        <circle class="ring" cx={x} cy={y} r="1"/>
      </g>
    }
  </svg>
}

// The logs nearest to the middle of the ground come first, so that any number of them make a heap.
fn log_centers(count: Int) -> List<(Int, Int)> {
  var centers = List<(Int, Int)>()
  for layer, width in layers {
    for place in 0..width {
      centers.push((160 - width * 10 + place * 20, 81 - layer * 17))
    }
  }

  centers.sort_by(((x, y)) => (x - 150).abs() - y)
  centers.truncate(count.clamp(0, centers.size))
  centers
}
