// The first screen, which has whatever is waiting for this person.
import icons { Icon }
import ../../src/account { Me }
import ../../src/contact
import ../../src/outings { ListedOuting }
import ../../src/plots
import ../../src/profiles
import ../../src/training
import ./desk { Desk }
import ./layout { Shell }
import ./listed_days { due_days, own_days }
import ./outing_parts { OutingGroup }
import ./plot_parts { PlotCards }

view HomeScreen() at "/" in Shell {
  live me = await Server.account.me()
  live all = await Server.outings.list()

  if @me.is_forester { <Desk all={@all}/> } else { <ResidentHome me={@me} all={@all}/> }
}

view ResidentHome(me: Me, all: [ListedOuting]) {
  live listed = Server.plots.list()
  live workable = (@listed else []).filter(
    ((plot, fit)) => plot.is_open and plot.steres_free > 0 and (fit?.partner_count else 0) > 0
  )

  <header>
    <h1>"Grüß Gott, {me.name}"</h1>
    <a class="button primary" href="/plots">
      if me.is_admitted { "Find a partner" } else { "See the plots" }
    </a>
  </header>
  <div class="sided">
    <div class="stack" style.--gap="2rem">
      if not me.is_admitted { <WaitingNotice/> }
      <OutingGroup title="Tell the forester when you're back" days={due_days(all)}/>
      <OutingGroup
        title="Waiting for your answer"
        days={own_days(all.filter(it => it.steps.has(:accept)))}
      />
      <OutingGroup
        title="Coming up"
        days={own_days(all.filter(needs_nothing))}
        empty={
          if me.is_admitted {
            "Nothing is planned. Pick a plot to see who could go with you."
          } else {
            ""
          }
        }
      />
    </div>
    <Checklist is_admitted={me.is_admitted}/>
  </div>
  if not @workable.is_empty() {
    <div class="stack">
      <h2>"Plots that you have a partner for"</h2>
      <PlotCards plots={@workable}/>
    </div>
  }
}

fn needs_nothing(outing: ListedOuting) -> Bool {
  outing.stage.is_ahead and not outing.steps.has(:accept) and not outing.steps.has(:report_back)
}

view WaitingNotice() {
  <div class="card stack" role="status">
    <h2>"You're waiting for the forester to admit you"</h2>
    <p>
      "Until then you can't look for a partner, and aren't suggested as one. You can already save your kit and send your certificates. You'll get an email once you're admitted."
    </p>
  </div>
}

view Checklist(is_admitted: Bool) {
  live profile = Server.profiles.mine()
  live is_suggested = Server.profiles.is_suggested()
  live courses = Server.training.mine()
  live phone = Server.contact.my_phone()

  <aside class="card">
    <h2>"Ready for the forest?"</h2>
    if @profile is some(profile) and @courses is some(courses) and @phone is some(phone) {
      tools = profile.tools.map(tool => tool.label).join(", ")
      standings =
        courses.map(it => "{it.course.label}: {it.standing.label.lower_ascii()}").join("\n")
      <ul class="list checklist">
        <Point href="/kit" label="Your tools" detail={tools} is_done={not tools.is_empty()}/>
        <Point
          href="/kit"
          label="Your training"
          detail={standings}
          is_done={courses.any(it => it.standing is :verified)}
        />
        <Point
          href="/account"
          label="Your mobile number"
          detail={phone}
          is_done={not phone.is_blank()}
        />
      </ul>
      if is_admitted and @is_suggested == false {
        <p class="alert">
          "You aren't being suggested as a partner."
          if profile.is_looking { " Save your kit, even if it's empty." }
        </p>
      }
    }
  </aside>
}

view Point(href: Href, label: Str, detail: Str, is_done: Bool) {
  <li>
    if is_done {
      <Icon name={icons.circle_check} class="success"/>
    } else {
      <Icon name={icons.circle_dashed} class="muted"/>
    }
    <div>
      <a href={href}>{label}</a>
      <small class="prose">
        if detail.is_blank() { "Nothing listed yet" } else { "{detail}" }
      </small>
    </div>
  </li>
}
