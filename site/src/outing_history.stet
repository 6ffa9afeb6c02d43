// What has happened to an outing, oldest first.
import widgets/relative_time { RelativeTime }
import ../../src/contact
import ../../src/outings { Line, ListedOuting }
import ./outing_parts { day_text, name_in, shares_text }

pub view History(outing: ListedOuting, lines: [Line]) {
  <div class="stack">
    <h2>"So far"</h2>
    <ol class="history">
      for i, line in lines key i {
        <li>
          <p>{describe(outing, line)}</p>
          if line.event is :wrote(text) { <p class="message prose">{text}</p> }
          <small><RelativeTime at={line.at} is_past={true}/></small>
        </li>
      }
    </ol>
  </div>
}

fn describe(outing: ListedOuting, line: Line) -> Text {
  match line.event {
    :proposed(day) => "{line.author} proposed {day_text(day)}."
    :offered(day, shares, price) =>
      "{line.author} proposed {day_text(day)}, with {shares_text(outing, shares, price)}."
    :agreed => "{line.author} agreed."
    :approved => "{line.author} approved the outing."
    :called_off(reason) => "{line.author} called it off: {reason}"
    :lapsed(reason) => "Cancelled automatically. {reason}"
    :brought_back(status) =>
      "{line.author} reopened the plot, so the outing is {status.name} again."
    :returned(hauled) => "{line.author} reported both back, with {hauled} Ster."
    :returned_from(day, hauled) =>
      "{line.author} reported both back from {day_text(day)}, with {hauled} Ster."
    :reported(day, taken) => "{line.author} reported both back from {day_text(day)}, with {taken.text(id => name_in(outing, id))}."
    :corrected(day, was, taken, reason) => {
      (earlier, later) =
        (was.text(id => name_in(outing, id)), taken.text(id => name_in(outing, id)))
      "{line.author} corrected the report for {day_text(day)} from {earlier} to {later}: {reason}"
    }
    :wrote(_) => "{line.author} wrote:"
  }
}

pub view MessageForm(outing_id: Text) {
  <form
    on.submit={
      await Server.contact.write(outing_id, form)
      form.reset()
    }
  >
    <div>
      <textarea name="text" aria-label="Message" placeholder="Write a message" required></textarea>
    </div>
    <div class="row">
      <button>"Send"</button>
      <small class="muted">"The pair and the forester see this here. It isn't mailed."</small>
    </div>
  </form>
}
