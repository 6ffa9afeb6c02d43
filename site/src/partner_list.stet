// The partners who would make a plot possible, best fit first.
import avatar { Avatar }
import locale
import router
import ../../share/kit { Item }
import ../../src/partners { Partner, Search }
import ../../src/planning
import ./day_dialog { DayDialog }
import ./kit_parts { Chips }

const partners_at_once = 8

pub view PartnerList(plot_id: Text, search: Search) {
  var asked: Partner? = none
  var limit = partners_at_once

  <div class="stack">
    <hgroup>
      <h2>"Who you could go with"</h2>
      <p class="lacking">
        if search.lacking.is_empty() {
          "You have all that it takes, but nobody works alone."
        } else {
          "You still need: {listed(search.lacking)}."
        }
      </p>
    </hgroup>
    if search.partners.is_empty() {
      <p class="empty">{why_nobody(search)}</p>
    } else {
      <ol class="partners">
        for place, partner in search.partners if place < @limit {
          <PartnerCard
            partner={partner}
            lacking={search.lacking}
            is_best={place == 0}
            on.ask={@asked = partner}
          />
        }
      </ol>
      if search.partners.size > @limit {
        <button on.click={@limit += partners_at_once}>"Show more partners"</button>
      }
      <small class="muted">
        "Pairs that tie up the fewest unneeded tools come first, which leaves those tools for your neighbors."
      </small>
    }
  </div>
  if @asked is some(partner) {
    <DayDialog
      title="A day with {partner.name}"
      detail="Once they accept, it goes to the forester."
      plot_id={plot_id}
      partner_id={partner.id}
      partner={partner.name}
      on.propose={
        id = await Server.planning.propose(plot_id, partner.id, value.0, value.1)
        router.push("/outings/{id}")
      }
      on.close={@asked = none}
    />
  }
}

view PartnerCard(partner: Partner, lacking: [Item], is_best: Bool, on.ask) {
  live spare = partner.unneeded.sum(it => it.1)

  <li class="card stack">
    <div class="top">
      <div class="person">
        <Avatar name={partner.name}/>
        <div>
          <h3>{partner.name}</h3>
          <small class="days">
            if partner.shared_days.is_empty() {
              "No usual days in common"
            } else {
              "Both usually free: {partner.shared_days.map(day => day.label).join(", ")}"
            }
          </small>
        </div>
      </div>
      <button
        class.primary={is_best}
        aria-label="Propose a day to {partner.name}"
        on.click={on.ask()}
      >
        "Propose a day"
      </button>
    </div>
    if not partner.introduction.is_blank() { <p class="prose">{partner.introduction}</p> }
    <Chips items={partner.kit.items()} marked={lacking} mark="you lack this"/>
    <p class="spare">
      if @spare == 0 {
        <strong class="success">"No unneeded tools"</strong>
      } else {
        <strong>"{@spare.with_noun("unneeded tool", "unneeded tools")} between you: "</strong>
        {spare_tools(partner)}
      }
    </p>
  </li>
}

fn spare_tools(partner: Partner) -> Text {
  names = partner.unneeded.map(((tool, count)) => if count > 1 {
    "{tool.label} × {count}"
  } else {
    "{tool.label}"
  })

  names.join(", ").lower_ascii()
}

fn why_nobody(search: Search) -> Text {
  if search.lacking.is_empty() { return "Nobody else is looking for a partner yet." }
  if search.scarce.is_empty() { return "No single neighbor has all that you lack." }
  "Nobody offers this yet: {listed(search.scarce)}."
}

fn listed(items: [Item]) -> Text { locale.list(items.map(item => item.label().lower_ascii())) }
