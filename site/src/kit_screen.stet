// Where a resident lists what they have.
import editing { Draft }
import widgets/toasts
import ../../share/week { Weekday }
import ../../src/profiles
import ../../src/rows/resident { Profile }
import ../../src/training
import ./kit_parts { ToolBoxes }
import ./layout { Shell }
import ./own_training { OwnTraining }

view KitScreen() at "/kit" in Shell {
  live saved = await Server.profiles.mine()
  live courses = await Server.training.mine()

  <title>"My kit"</title>
  <header>
    <hgroup><h1>"What you bring"</h1><p>"We look for partners who have the rest."</p></hgroup>
  </header>
  <div class="sided"><ProfileForm saved={@saved}/><OwnTraining all={@courses}/></div>
}

view ProfileForm(saved: Profile) {
  var draft = Draft.of(saved)

  <form
    class="card profile"
    edits={edit @draft}
    key={1}
    on.submit={
      await Server.profiles.save(form)
      toasts.show("Your kit has been saved.", kind: :success)
    }
  >
    <h2>"Tools and time"</h2>
    <ToolBoxes legend="Tools that you can bring" tools={edit @draft.tools}/>
    <small class="muted">
      "If you remove a tool that a coming outing depends on, that outing is cancelled."
    </small>
    <fieldset>
      <legend>"Days when you're usually free"</legend>
      <div class="row weekdays">
        for day in Weekday.all {
          <label>
            <input type="checkbox" value={day} checked={edit @draft.free_days}/>{day.label}
          </label>
        }
      </div>
    </fieldset>
    <label>
      "A few words for your neighbors" <textarea value={edit @draft.introduction}></textarea>
    </label>
    <label>
      <input type="checkbox" role="switch" checked={edit @draft.is_looking}/>
      "Suggest me as a partner"
    </label>
    <footer><button class="primary">"Save"</button></footer>
  </form>
}
