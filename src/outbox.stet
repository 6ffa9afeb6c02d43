// Hands a mail to the relay. Call these from a job, which is tried again later if they fail.
import error
import smtp
import server/jobs
import server/mail
import ./mail_settings { Mailer }

pub data Letter { subject: Text, text: Text }

pub fn send(mailer: Mailer, address: smtp.Address, letter: Letter, sender_name: Str = "") {
  message = smtp.Mail {
    sender: smtp.Mailbox { name: sender_name, address: mailer.sender },
    to: [smtp.Mailbox { name: "", address }],
    subject: letter.subject,
    text: letter.text,
  }

  with mail.Transport = mailer.relay { jobs.require_sent(mail.try_send("", message)) }
}

// For someone who has an account. The mail comes in the app's name, and ends with the link.
pub fn send_with_link(mailer: Mailer, email: Str, letter: Letter, link: Href) {
  address =
    smtp.Address.parse_international(email) else fail jobs.give_up(error.other("bad address"))
  linked = Letter { ..letter, text: "{letter.text}\n\n{link}\n" }
  send(mailer, address, linked, sender_name: "Firewood Work Partners")
}
