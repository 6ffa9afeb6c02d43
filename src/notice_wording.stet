// The words of each mail about an outing. A subject has nothing in it that anyone typed.
import time { Date }
import zone
import /share/pair { pair_names }
import /share/stage { Stage }
import /share/wood { Split, deal_text }
import ./account { name_of }
import ./outbox { Letter }
import ./rows/notice { News }
import ./rows/outing { Outing }
import ./state { State }

// `outing` is as it stands now, which may have overtaken the news.
pub fn letter(db: State, outing: Outing, news: News, today: Date) -> Letter {
  match news {
    :standing => standing(db, outing, today)

    // The two have agreed on that day again while the mail was held up.
    :started_over(dropped_day) if outing.status.is_booked and outing.day == dropped_day =>
      standing(db, outing, today)
    :started_over(dropped_day) => with_warning(standing(db, outing, today), dropped_day)

    // It has ended or passed while the mail was held up.
    :brought_back if not outing.stage(today).is_ahead => standing(db, outing, today)
    :brought_back => as_back_on(standing(db, outing, today))

    :reported(day, taken) => Letter {
      subject: "Outing on {day_text(day)}: Reported",
      text: "The wood that you took has been reported.\n\n{figures(db, outing, day, taken)}",
    }
    :corrected(day, was, taken, reason) => {
      change: Text = "Before: {was.text(id => name_of(db, id))}\nReason: {reason}"
      Letter {
        subject: "Outing on {day_text(day)}: Report corrected",
        text: "The forester has corrected your report.\n\n{figures(db, outing, day, taken)}\n\n{change}",
      }
    }
  }
}

fn standing(db: State, outing: Outing, today: Date) -> Letter {
  stage = outing.stage(today)
  pair = pair_names(name_of(db, outing.proposer_id), name_of(db, outing.partner_id))
  deal = deal_text(outing.shares, outing.price, id => name_of(db, id))
  Letter {
    subject: "Outing on {day_text(outing.day)}: {stage.label}",
    text: "{first_line(stage)}\n\n{plot_and_day(db, outing, outing.day)}\n{pair}\n{deal}",
  }
}

table first_line(stage: Stage) -> Str {
  :proposed                            => "This outing has been proposed, and is waiting for an answer."
  :agreed                              => "Both have agreed. It's now up to the forester."
  :approved or :under_way              => "The forester has approved this outing."
  :declined or :rejected or :cancelled => "This outing is off. Please don't set out."
  :overdue or :done or :expired        => "This outing is in the past."
}

fn with_warning(plain: Letter, dropped_day: Date) -> Letter {
  warning: Text = "The plan for {day_text(dropped_day)} is off."
  Letter {
    subject: "{warning} {plain.subject}",
    text: "{warning} Please don't set out.\n\n{plain.text}",
  }
}

fn as_back_on(plain: Letter) -> Letter {
  way_out = "You can call it off if the day no longer suits you."
  Letter {
    subject: "Back on. {plain.subject}",
    text: "The plot has reopened, and this outing is back. {plain.text}\n\n{way_out}",
  }
}

fn figures(db: State, outing: Outing, day: Date, taken: Split) -> Text {
  "{plot_and_day(db, outing, day)}\n{taken.text(id => name_of(db, id))}"
}

fn plot_and_day(db: State, outing: Outing, day: Date) -> Text {
  "{db.plot(outing.plot_id).details.name}, {day_text(day)}"
}

fn day_text(day: Date) -> Text { zone.format("%a, %b %-d", day.start_of_day()) }
