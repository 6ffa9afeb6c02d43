// A calendar for proposing a day to a partner.
import icons { Icon }
import locale
import time { Date, YearMonth }
import widgets/dialog
import ../../share/week { Weekday, weekday_of }
import ../../src/calendar { Choices }
import ./outing_parts { day_text }

pub view DayDialog(
  title: Str,
  detail: Str,
  plot_id: Text,
  partner_id: Text,
  on.propose: Date,
  on.close,
) {
  live choices = Server.calendar.choices(plot_id, partner_id)
  var chosen: Date? = none

  <dialog.Dialog aria-label={title} on.close={on.close()}>
    <form on.submit={if @chosen is some(day) { await on.propose(day) }}>
      <hgroup><h2>{title}</h2><p>{detail}</p></hgroup>
      if @choices is some(choices) {
        <Month choices={choices} chosen={edit @chosen}/>
      } else {
        <div class="skeleton waiting"></div>
      }
      <footer>
        <button type="button" on.click={on.close()}>"Cancel"</button>
        <button class="primary" disabled={@chosen is none}>
          if @chosen is some(day) { "Propose {day_text(day)}" } else { "Pick a day" }
        </button>
      </footer>
    </form>
  </dialog.Dialog>
}

view Month(choices: Choices, edit chosen: Date?) {
  var month: YearMonth = choices.today.year_month()

  fn turn(months: Int) { @month = @month.plus_months(months) else @month }

  <div class="month-bar">
    <button
      type="button"
      class="ghost icon"
      aria-label="Previous month"
      disabled={@month <= choices.today.year_month()}
      on.click={turn(-1)}
    >
      <Icon name={icons.chevron_left}/>
    </button>
    <strong aria-live="polite">{locale.date(@month.first_day(), :month_and_year)}</strong>
    <button
      type="button"
      class="ghost icon"
      aria-label="Next month"
      disabled={@month >= choices.last_day.year_month()}
      on.click={turn(1)}
    >
      <Icon name={icons.chevron_right}/>
    </button>
  </div>
  <div class="month">
    for weekday in Weekday.all { <small>{weekday.label}</small> }
    for blank in 1..@month.first_day().weekday() key blank { <span class="blank"></span> }
    for day in @month.first_day().through(@month.last_day()) key day.day {
      is_taken = choices.taken.has(day)
      is_possible = choices.today <= day and day <= choices.last_day and not is_taken
      <button
        type="button"
        class="plain day"
        class.taken={is_taken}
        class.usual={is_possible and choices.shared_days.has(weekday_of(day))}
        aria-label={day_text(day)}
        aria-pressed={@chosen == day}
        disabled={not is_possible}
        on.click={@chosen = day}
      >
        "{day.day}"
      </button>
    }
  </div>
  <small class="muted">
    "You're both usually free on the outlined days. Those that are struck out are already booked."
  </small>
}
