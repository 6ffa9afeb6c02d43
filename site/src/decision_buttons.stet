// Verify, Admit, Accept and Approve decide nothing within a second of someone else's change
// bringing or moving them, since the click may have been aimed at whatever was there before.
import browser
import calls
import page
import router

const time_to_notice = 1s

// When each button was last brought or moved, by its id.
var moved_at = Map<Text, MonotonicTime>()

// The ids of the people or outings that this tab is saving something about.
var own_subjects = List<Text>()

// Back draws a screen as it was left, and then starts it over if someone has changed it since.
var is_address_drawn = false

task forget_address {
  restart on router.url

  @is_address_drawn = false
}

// Its screen has to `watch` whatever could bring or move it.
pub view DecisionButton(children: view(), on.decide, ...button) {
  var id = page.uuid()

  fn decide() {
    if @moved_at.get(@id) is some(moved) and Clock.monotonic() - moved < time_to_notice {
      // site/catalogs/en.json has these words too, for the clicks that Stet drops before this.
      fail calls.invalid(
        "The screen has just changed, so nothing was done. Please check it and press again."
      )
    }

    await on.decide()
  }

  <button data-decision={@id} on.click={await decide()} ...>children()</button>
}

// Notes the buttons that each change of `shown` brings or moves, once that has loaded. Leave out of
// it whatever `is_own`. Much else decides where a button is drawn, so this measures them.
pub helper watch<T: Owned + Copy + Equal>(shown: T?) {
  var was_drawn = @is_address_drawn

  task note_moves {
    restart on shown

    if not @was_drawn {
      @was_drawn = shown is not none
      await next_draw()
      @is_address_drawn = true
      return
    }

    // A view's tasks start just before it's drawn.
    before = places()
    await next_draw()
    after = places()
    @moved_at.retain((id, _) => after.has(id))
    for id, place in after {
      if before.get(id) != place { @moved_at[id] = Clock.monotonic() }
    }
  }
}

fn places() -> Map<Text, (F64, F64)> {
  Map.of(document.query_selector_all("button[data-decision]"), button => {
    box = button.get_bounding_client_rect()
    (button.get_attribute("data-decision") else "", (box.x, box.y))
  })
}

// What `save` changes about the subject is the user's own doing, and stops no click.
pub fn as_own(subject_id: Text, save: fn() fails calls.CallError) {
  @own_subjects.push(subject_id)
  done = on_exit(() => @own_subjects.retain(it => it != subject_id))
  await save()
  await next_draw()
}

pub fn is_own(subject_id: Str) -> Bool { @own_subjects.has(subject_id) }
