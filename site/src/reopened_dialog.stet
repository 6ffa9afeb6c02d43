// Tells the forester which outings a reopening brought back, and which stayed cancelled.
import widgets/dialog
import ../../src/plots { Reopened }
import ./outing_parts { StageBadge, day_text }

pub view ReopenedDialog(plot: Str, outings: [Reopened], on.close) {
  <dialog.Dialog aria-label="{plot} is reopened" on.close={on.close()}>
    <h2>"{plot} is reopened"</h2>
    if outings.is_empty() { <p class="muted">"There were no outings to bring back."</p> }
    <Group title="Came back" outings={outings.filter(it => it.obstacle is none)}/>
    <Group title="Stayed cancelled" outings={outings.filter(it => it.obstacle is not none)}/>
    <footer><button type="button" class="primary" on.click={on.close()}>"Done"</button></footer>
  </dialog.Dialog>
}

view Group(title: Str, outings: [Reopened]) {
  if outings.is_empty() { return }

  <div role="group" aria-label={title}>
    <h3>{title}</h3>
    <ul class="list">
      for outing in outings {
        <li>
          <div>
            <a href="/outings/{outing.id}">"{day_text(outing.day)} · {outing.pair}"</a>
            if outing.obstacle is some(reason) { <small>{reason}</small> }
          </div>
          if outing.obstacle is none { <StageBadge stage={outing.stage}/> }
        </li>
      }
    </ul>
  </div>
}
