// The mail that tells people that an outing has moved on.
import error
import json { Json }
import time { Date }
import zone
import server/backend { Tx }
import server/jobs
import server/store
import /share/pair { pair_names }
import /share/stage { Stage }
import /share/wood { Haul, Split, deal_text }
import ./access
import ./account { name_of }
import ./forest_time { day_of }
import ./mail_settings { Mailer }
import ./outbox { Letter }
import ./rows/outing { Event, Outing }
import ./state { State, database }

// A mail describes the outing as it is when the mail is sent. So one that was held up can't
// announce an approval that has since been withdrawn. `dropped_day` is an agreed day that the
// outing had before it started over. A mail about a `report` gives that event's figures instead.
data Notice {
  outing_id: Text,
  recipient_id: Text,
  dropped_day: Date? = none,
  report: ReportNews? = none,
  is_back: Bool = false,  // Its plot's reopening brought it back.
}

Notice is Json { is_saved = true }

data ReportNews { day: Date, taken: Split, correction: Correction? = none }
data Correction { was: Haul, reason: Text }

data Notices {}

Notices is jobs.Queue {
  name = "notices"
  Value = Notice
}

pub fn queue(db: State, edit tx: Tx, outing_id: Str, event: Event, dropped_day: Date?) {
  outing = db.outing(outing_id)
  (report, is_back) = (news_of_report(event), event is :brought_back(_))
  for recipient_id in recipients(tx, outing, event) {
    Notices {}.add(edit tx, recipient_id, Notice {
      outing_id,
      recipient_id,
      dropped_day,
      report,
      is_back,
    })
  }
}

fn news_of_report(event: Event) -> ReportNews? {
  match event {
    :reported(day, taken) => ReportNews { day, taken }
    :corrected(day, was, taken, reason) => ReportNews {
      day,
      taken,
      correction: Correction { was, reason },
    }
    else => none
  }
}

fn recipients(tx: Tx, outing: Outing, event: Event) -> List<Text> {
  pair: List<Text> = [outing.proposer_id, outing.partner_id]
  others = pair.filter(id => id != tx.user_id)
  match event {
    :proposed(_) | :offered(_, _, _) | :approved | :called_off(_) | :reported(_, _) => others
    :corrected(_, _, _, _) | :brought_back(_) => pair
    :agreed => others + forester_ids(tx)
    :lapsed(_) => pair  // Whoever caused it may not have noticed.
    :returned(_) | :returned_from(_, _) | :wrote(_) => []
  }
}

fn forester_ids(tx: Tx) -> List<Text> {
  tx.members.list().items.filter(it => access.is_acting_forester(it)).map(it => copy it.id)
}

// Sends the notices until the server stops. Each person's go one at a time, so that a mail which
// the relay is slow to accept isn't overtaken by one that was worded later.
pub fn send_all() {
  options = jobs.Options { max_concurrent_per_owner: 1 }
  Notices {}.run_calls(database, :one_peer, job => send_in_turn(job), options: options)
}

// A mail that has failed is tried again after later ones. Most are worded afresh then, but one
// about a report keeps its figures, so it must not be overtaken by a correction.
fn send_in_turn(job: jobs.Job<Notice>) {
  // With `jobs.again_in` this wouldn't count as stuck, and the next correction could pass it.
  if job.value.report is not none and is_behind_a_report(job) {
    fail error.other("an earlier mail about this outing's reports has to go first")
  }

  send(job.value)
}

fn is_behind_a_report(job: jobs.Job<Notice>) -> Bool {
  stuck = store.read_state(database.jobs(), all => all.stuck(Notices {}, most: Int.max_value()))
  stuck.any(it => {
    it.value.recipient_id == job.value.recipient_id
      and it.value.outing_id == job.value.outing_id
      and it.value.report is not none
      and it.added_at < job.added_at
      and not it.is_given_up
  })
}

fn send(notice: Notice) {
  // A server that has no mail settings logs that as it starts, and drops its notices.
  (mailer, site_url) = mail_settings.mailer_and_site_url() catch _ { return }
  recipient = database.members().get(notice.recipient_id) else return
  outing = database.state().outing(notice.outing_id)
  if not access.may_be_mailed(recipient, outing) { return }

  (subject, text) = if notice.report is some(report) {
    report_wording(database.state(), outing, report)
  } else {
    wording(database.state(), outing, notice, Clock.now())
  }

  link: Href = "{site_url}/outings/{notice.outing_id}"
  outbox.send_with_link(mailer, recipient.name, Letter { subject, text }, link)
}

// Returns a subject and a text. The subject has nothing in it that anyone typed.
fn wording(db: State, outing: Outing, notice: Notice, now: Moment) -> (Text, Text) {
  plot = db.plot(outing.plot_id)
  (stage, day) = (outing.stage(day_of(now)), day_text(outing.day))
  pair = pair_names(name_of(db, outing.proposer_id), name_of(db, outing.partner_id))
  subject: Text = "Outing on {day}: {stage.label}"
  deal = deal_text(outing.shares, outing.price, id => name_of(db, id))
  text: Text = "{news(stage)}\n\n{plot.details.name}, {day}\n{pair}\n{deal}"
  if notice.is_back and stage.is_ahead {
    way_out = "You can call it off if the day no longer suits you."
    return (
      "Back on. {subject}",
      "The plot has reopened, and this outing is back. {text}\n\n{way_out}",
    )
  }

  dropped = notice.dropped_day else return (subject, text)

  // The two may have agreed on that day again while the mail was held up.
  if outing.status.is_booked and outing.day == dropped { return (subject, text) }
  warning: Text = "The plan for {day_text(dropped)} is off."
  ("{warning} {subject}", "{warning} Please don't set out.\n\n{text}")
}

fn report_wording(db: State, outing: Outing, report: ReportNews) -> (Text, Text) {
  plot = db.plot(outing.plot_id)
  day = day_text(report.day)
  figures: Text = "{plot.details.name}, {day}\n{report.taken.text(id => name_of(db, id))}"
  correction = report.correction
    else return (
      "Outing on {day}: Reported",
      "The wood that you took has been reported.\n\n{figures}",
    )

  change: Text = "Before: {correction.was.text(id => name_of(db, id))}\nReason: {correction.reason}"
  (
    "Outing on {day}: Report corrected",
    "The forester has corrected your report.\n\n{figures}\n\n{change}",
  )
}

fn day_text(day: Date) -> Text { zone.format("%a, %b %-d", day.start_of_day()) }

table news(stage: Stage) -> Str {
  :proposed                            => "This outing has been proposed, and is waiting for an answer."
  :agreed                              => "Both have agreed. It's now up to the forester."
  :approved or :under_way              => "The forester has approved this outing."
  :declined or :rejected or :cancelled => "This outing is off. Please don't set out."
  :overdue or :done or :expired        => "This outing is in the past."
}
