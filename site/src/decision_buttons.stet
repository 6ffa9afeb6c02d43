// Verify, Admit, Accept and Approve decide nothing within a second of someone else's change
// bringing or moving them, since the click may have been aimed at whatever was there before.
//
// Three parts work together, through this file's three vars:
// - A screen draws a `WatchForMoves` for each result that could move its buttons. Whenever that
//   result changes, it measures the buttons before and after, and notes any move in `moved_at`.
// - A `DecisionButton` refuses a click if `moved_at` has it down as just moved.
// - One's own save isn't someone else's change. So it's made inside `as_own`, which puts its
//   subject in `own_subjects`, and the screen leaves whatever `is_own` out of what it watches.
import browser
import calls
import page
import router

const time_to_notice = 1s

// When each button was last brought or moved, by its id.
var moved_at = Map<Text, MonotonicTime>()

// The ids of the people or outings that this tab is saving something about.
var own_subjects = List<Text>()

// Whether a watched screen has been drawn since the address last changed. Opening a screen brings
// all of its buttons, which isn't a change, so a new watcher passes over its first result. But Back
// shows a screen as it was left, and then starts it over, with new watchers, if someone has changed
// it since. Their first result does move what's on show, and this is how they know.
var is_screen_on_show = false

task forget_screen {
  restart on router.url

  @is_screen_on_show = false
}

// Its screen needs a `WatchForMoves` for whatever could bring or move it.
pub view DecisionButton(children: view(), on.decide, ...button) {
  var id = page.uuid()

  fn decide() {
    if @moved_at.get(@id) is some(moved) and Clock.monotonic() - moved < time_to_notice {
      // site/catalogs/en.json has these words too, for the clicks that Stet drops before this.
      fail calls.invalid(
        "The screen has just changed, so nothing was done. Please check it and press again."
      )
    }

    await on.decide()
  }

  <button data-decision={@id} on.click={await decide()} ...>children()</button>
}

// Draws nothing. `shown` is none until it has loaded. Put this first in the screen's markup, since
// it has to measure the buttons before anything else is redrawn.
pub view WatchForMoves<T: Owned + Copy + Equal>(shown: T?) {
  var counts_as_change = @is_screen_on_show

  task note_moves {
    restart on shown

    if not @counts_as_change {
      @counts_as_change = shown is not none
      await next_draw()
      @is_screen_on_show = true
      return
    }

    // A view's tasks start just before it's drawn.
    before = places()
    await next_draw()
    after = places()
    @moved_at.retain((id, _) => after.has(id))
    for id, place in after {
      if before.get(id) != place { @moved_at[id] = Clock.monotonic() }
    }
  }
}

fn places() -> Map<Text, (F64, F64)> {
  Map.of(document.query_selector_all("button[data-decision]"), button => {
    box = button.get_bounding_client_rect()
    (button.get_attribute("data-decision") else "", (box.x, box.y))
  })
}

// What `save` changes about the subject is the user's own doing, and stops no click.
pub fn as_own(subject_id: Text, save: fn() fails calls.CallError) {
  @own_subjects.push(subject_id)
  done = on_exit(() => @own_subjects.retain(it => it != subject_id))
  await save()
  await next_draw()
}

pub fn is_own(subject_id: Str) -> Bool { @own_subjects.has(subject_id) }
