// A calendar for proposing a day and shares to a partner.
import calls { Seen }
import icons { Icon }
import locale
import time { Date, YearMonth }
import widgets/dialog
import ../../share/week { Weekday, weekday_of }
import ../../share/wood { Price, Steres, price_text }
import ../../src/calendar { Choices }
import ../../src/planning { Offer }
import ./layout { Field }
import ./outing_parts { day_text }

// What an outing has so far. `day` is none if it can't be kept.
pub data Plan {
  outing_id: Text? = none,
  day: Date? = none,
  is_booked: Bool = false,
  own_share: Steres? = none,
  other_share: Steres? = none,
}

pub view DayDialog(
  title: Str,
  detail: Str,
  plot_id: Text,
  partner_id: Text,
  partner: Str,
  plan: Plan = Plan {},
  on.propose: (Offer, Seen<Price>),
  on.close,
) {
  live choices = Server.calendar.choices(plot_id, partner_id, outing_id: plan.outing_id)

  <dialog.Dialog aria-label={title} on.close={on.close()}>
    <hgroup><h2>{title}</h2><p>{detail}</p></hgroup>
    if @choices is some(choices) {
      <OfferForm
        choices={choices}
        partner={partner}
        plan={plan}
        on.propose={await on.propose(value)}
        on.close={on.close()}
      />
    } else {
      <div class="skeleton waiting"></div>
      <footer><button type="button" on.click={on.close()}>"Cancel"</button></footer>
    }
  </dialog.Dialog>
}

view OfferForm(
  choices: Choices,
  partner: Str,
  plan: Plan,
  on.propose: (Offer, Seen<Price>),
  on.close,
) {
  live price = calls.deciding_on(choices.price)
  var chosen: Date? = plan.day

  fn send(own_share: Steres, other_share: Steres) {
    day = @chosen else return
    await on.propose((Offer { day, own_share, other_share }, @price.seen))
  }

  // allow(unchecked-edit): a suggestion is refused if the outing has changed since it was shown.
  <form on.submit={await send(form)}>
    <Month
      choices={choices}
      own_day={if plan.is_booked { plan.day } else { none }}
      chosen={edit @chosen}
    />
    <div class="field-row">
      <Field
        label="Your share in Ster"
        name="own_share"
        inputmode="numeric"
        value={plan.own_share}
        required
      />
      <Field
        label="{partner}'s share in Ster"
        name="other_share"
        inputmode="numeric"
        value={plan.other_share}
        required
      />
    </div>
    <p class="price">
      <span>"The price is {price_text(choices.price)}."</span>
      " {choices.steres_free.with_noun("Ster is", "Ster are")} free."
    </p>
    <footer>
      <button type="button" on.click={on.close()}>"Cancel"</button>
      <button class="primary" disabled={@chosen is none}>
        if @chosen is some(day) { "Propose {day_text(day)}" } else { "Pick a day" }
      </button>
    </footer>
  </form>
}

// `own_day` is booked by the very outing that's being changed, so it can be chosen.
view Month(choices: Choices, own_day: Date?, edit chosen: Date?) {
  var month: YearMonth = (@chosen else choices.today).year_month()

  fn turn(months: Int) { @month = @month.plus_months(months) else @month }

  <div class="month-bar">
    <button
      type="button"
      class="ghost icon"
      aria-label="Previous month"
      disabled={@month <= choices.today.year_month()}
      on.click={turn(-1)}
    >
      <Icon name={icons.chevron_left}/>
    </button>
    <strong aria-live="polite">{locale.date(@month.first_day(), :month_and_year)}</strong>
    <button
      type="button"
      class="ghost icon"
      aria-label="Next month"
      disabled={@month >= choices.last_day.year_month()}
      on.click={turn(1)}
    >
      <Icon name={icons.chevron_right}/>
    </button>
  </div>
  <div class="month">
    for weekday in Weekday.all { <small>{weekday.label}</small> }
    for blank in 1..@month.first_day().weekday() key blank { <span class="blank"></span> }
    for day in @month.first_day().through(@month.last_day()) key day.day {
      is_taken = choices.taken.has(day) and own_day != day
      is_possible = choices.today <= day and day <= choices.last_day and not is_taken
      <button
        type="button"
        class="plain day"
        class.taken={is_taken}
        class.usual={is_possible and choices.shared_days.has(weekday_of(day))}
        aria-label={day_text(day)}
        aria-pressed={@chosen == day}
        disabled={not is_possible}
        on.click={@chosen = day}
      >
        "{day.day}"
      </button>
    }
  </div>
  <small class="muted">
    "You're both usually free on the outlined days. Those that are struck out are already booked."
  </small>
}
