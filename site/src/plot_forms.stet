// The forester's dialogs for listing a plot and editing one.
import editing { Draft }
import router
import widgets/dialog
import ../../share/wood { Species }
import ../../src/plots { ListedPlot }
import ../../src/rows/plot { PlotDetails }
import ./kit_parts { CourseBoxes, ToolBoxes }
import ./layout { Field }

pub view NewPlotDialog(on.close) {
  // The price's default is for plots from before there were prices, and not for a new one.
  var draft = Draft<PlotDetails>.blank().preset((edit new) => editing.enter(edit new.price, ""))

  <dialog.Dialog class="roomy" aria-label="New plot" on.close={on.close()}>
    <form
      edits={edit @draft}
      key={1}
      on.submit={
        id = await Server.plots.add(form)
        router.push("/plots/{id}")
      }
    >
      <h2>"A new plot"</h2>
      <PlotFields details={edit @draft}/>
      <footer>
        <button type="button" on.click={on.close()}>"Cancel"</button>
        <button class="primary">"List it"</button>
      </footer>
    </form>
  </dialog.Dialog>
}

pub view EditPlotDialog(listed: ListedPlot, on.close) {
  var draft = Draft.of(listed.details)

  <dialog.Dialog class="roomy" aria-label="Plot details" on.close={on.close()}>
    <form
      edits={edit @draft}
      key={listed.id}
      on.submit={
        await Server.plots.update(listed.id, form)
        on.close()
      }
    >
      <h2>"Edit {listed.details.name}"</h2>
      <PlotFields details={edit @draft}/>
      <p class="muted">
        "Any coming outing that no longer fits the plot will be cancelled. A new price only applies to later proposals."
      </p>
      <footer>
        <button type="button" on.click={on.close()}>"Cancel"</button>
        <button class="primary">"Save"</button>
      </footer>
    </form>
  </dialog.Dialog>
}

view PlotFields(edit details: Draft<PlotDetails>) {
  <Field label="Name" value={edit @details.name} required/>
  <div class="field-row">
    <div>
      <label>
        "Wood"
        <select value={edit @details.species}>
          for species in Species.all { <option value={species}>{species.label}</option> }
        </select>
      </label>
    </div>
    <Field label="Total amount in Ster" inputmode="numeric" value={edit @details.steres} required/>
    <Field label="Price per Ster in €" inputmode="decimal" value={edit @details.price} required/>
    <Field label="Last day to work" type="date" value={edit @details.last_day} required/>
  </div>
  <label>"Directions and hazards" <textarea value={edit @details.directions}></textarea></label>
  <ToolBoxes legend="Tools that a pair has to bring" tools={edit @details.needs.tools}/>
  <CourseBoxes legend="Training that one of them needs" courses={edit @details.needs.courses}/>
}
