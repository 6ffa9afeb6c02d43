// The mail that tells someone that they've been admitted.
import server/backend { Tx }
import server/jobs
import ./mail_settings
import ./outbox { Letter }
import ./state { database }

// Each job is the id of someone who has been admitted.
data Welcomes {}
Welcomes is jobs.Queue { name = "welcomes" }

pub fn queue(edit tx: Tx, id: Str) { Welcomes {}.add(edit tx, id, id) }

// Sends them until the server stops.
pub fn send_all() {
  Welcomes {}.run_calls(database, :one_peer, job => send(job.value))
}

fn send(id: Str) {
  // A server that has no mail settings logs that as it starts, and drops its welcomes.
  (mailer, site_url) = mail_settings.mailer_and_site_url() catch _ { return }
  recipient = database.members().get(id) else return
  if recipient.disabled { return }

  letter = Letter {
    subject: "You've been admitted",
    text: "The forester has admitted you to Firewood Work Partners.",
  }

  outbox.send_with_link(mailer, recipient.name, letter, "{site_url}/")
}
