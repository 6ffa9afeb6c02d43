// The frame around what a visitor sees: signing in, joining and resetting a password.
import icons { Icon }

pub view Doorway(children: view()) {
  <main class="doorway">
    <section class="welcome">
      <p class="name"><Icon name={icons.trees}/>"Firewood Work Partners"</p>
      <p class="motto">"One has the trailer."<br/>"One knows the saw."</p>
      <ol>
        <li>"List your tools and training."</li>
        <li>"Pick a plot, and see who has everything you lack."</li>
        <li>"Agree on a day, and the forester approves your outing."</li>
      </ol>
      <Treeline/>
    </section>
    <section class="form">children()</section>
  </main>
}

view Treeline() {
  <svg
    class="treeline"
    viewBox="0 0 600 160"
    preserveAspectRatio="xMidYMax slice"
    aria-hidden="true"
  >
    for row in 0..3 {
      <g class="trees-{row}">
        for tree in 0..18 {
          // The remainders scatter the trees, so that they don't look planted.
          x = tree * 36 + row * 13 + tree * 7 % 11 - 20
          y = 8 + row * 34 + (tree + row) * 17 % 29
          <path d="M{x} {y}l14 30h-7l16 30h-8l19 34v70h-68v-70l19 -34h-8l16 -30h-7z"/>
        }
      </g>
    }
  </svg>
}
