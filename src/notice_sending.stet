// Sends the queued mail about outings, in an order that never goes back in time.
import error
import server/jobs { Queue }
import server/rules
import server/store
import ./access
import ./forest_time { day_of }
import ./mail_settings
import ./notice_wording
import ./notices { Notices }
import ./outbox
import ./rows/notice { Notice }
import ./state { database }

// Sends the notices until the server stops. Each person's go one at a time, so that a mail which
// the relay is slow to accept isn't overtaken by one that was worded later.
pub fn send_all() {
  options = jobs.Options { max_concurrent_per_owner: 1 }
  Notices {}.run_calls(database, :one_peer, job => send_in_turn(job), options: options)
}

// The queue can try a mail after later ones. Most are worded afresh then, but one about a report
// keeps its figures, so it must not be overtaken by a correction.
fn send_in_turn(job: jobs.Job<Notice>) {
  // With `jobs.again_in` this wouldn't count as stuck, and the next correction could pass it.
  if job.value.news.is_about_a_report() and (is_out_of_turn(job) or is_behind_a_report(job)) {
    fail error.other("an earlier mail has to go first")
  }

  send(job.value)
}

// Once a backlog is a minute or two old, the queue takes from both of its ends. It can't list the
// jobs that this one would pass, so this asks whether there's any.
fn is_out_of_turn(job: jobs.Job<Notice>) -> Bool {
  owner = job.value.recipient_id
  first = database.change(rules.no_caller(), (_, tx) => Notices {}.first_for(tx, owner))
  first is some(it) and it.added_at < job.added_at
}

// An earlier mail about this outing's reports has failed, and is still to be tried again.
fn is_behind_a_report(job: jobs.Job<Notice>) -> Bool {
  stuck = store.read_state(database.jobs(), all => all.stuck(Notices {}, most: Int.max_value()))
  stuck.any(it => {
    it.value.recipient_id == job.value.recipient_id
      and it.value.outing_id == job.value.outing_id
      and it.value.news.is_about_a_report()
      and it.added_at < job.added_at
      and not it.is_given_up
  })
}

fn send(notice: Notice) {
  // A server that has no mail settings logs that as it starts, and drops its notices.
  (mailer, site_url) = mail_settings.mailer_and_site_url() catch _ { return }
  recipient = database.members().get(notice.recipient_id) else return
  outing = database.state().outing(notice.outing_id)
  if not access.may_be_mailed(recipient, outing) { return }

  letter = notice_wording.letter(database.state(), outing, notice.news, day_of(Clock.now()))
  outbox.send_with_link(mailer, recipient.name, letter, "{site_url}/outings/{notice.outing_id}")
}
