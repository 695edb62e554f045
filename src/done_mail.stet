// Tells a customer that their job is done.
import error
import json { Json }
import settings
import smtp
import server/jobs
import server/mail
import server/saved_state { Tx }
import ./state { database, Job }

// It holds the whole mail, so every try sends the same one, even if the job has been removed.
data DoneMail { to: Text, subject: Text, text: Text }
DoneMail is Json { is_saved = true }

data DoneMails {}

DoneMails is jobs.Queue {
  name = "done_mails"
  Value = DoneMail
}

pub fn add(edit tx: Tx, job: Job) {
  claim jobs.Queue.add.calls.size == 1 and mail_for(job) returned _

  DoneMails {}.add(edit tx, "shop", mail_for(job))
}

// Nobody has confirmed the address, so the mail has no words of the uploader's own.
fn mail_for(job: Job) -> DoneMail {
  claim result.to == job.order.email

  order = job.order
  DoneMail {
    to: order.email,
    subject: "Your print job {job.number} is done",
    text: """
      Your print job {job.number} is done.

      Paper stock: {order.setup.stock}
      Finishing: {order.setup.finishing.name}
      Quantity: {order.quantity.with_commas()}
      """,
  }
}

// The number is only saved in the subject, and mail that an older release queued has it there too.
fn DoneMail.job_number(self) -> Int {
  @subject.words().filter_map(word => word.to_int()).first()
    else panic("a mail's subject has its job's number")
}

pub data UnsentMail { job_number: Int, address: Text, is_given_up: Bool }

// The mail that has failed. The queue keeps one for 30 days after giving it up, and lists those
// last.
pub fn unsent(queues: jobs.Snapshot, most: Int) -> List<UnsentMail> {
  queues.stuck(DoneMails {}, most).map(queued => UnsentMail {
    job_number: queued.value.job_number(),
    address: queued.value.to,
    is_given_up: queued.is_given_up,
  })
}

pub type Mailer { relay: mail.Relay, sender: smtp.Address }

pub fn load_mailer() -> Mailer {
  sender = settings.parsed("MAIL_FROM", smtp.Address.parse, "an email address")
    else fail settings.invalid("MAIL_FROM", "it isn't set")
  relay = if settings.has("SMTP_LOGIN") {
    mail.relay("SMTP").with_login_from_env("SMTP_LOGIN")
  } else {
    mail.relay("SMTP")
  }

  Mailer { relay, sender }
}

// Runs until the server stops.
pub fn Mailer.send_queued(self) {
  options = jobs.Options { try_timeout: mail.try_timeout }
  DoneMails {}.run_calls(database, :one_peer, queued => @send(queued), options)
}

fn Mailer.send(self, queued: jobs.Job<DoneMail>) {
  // It goes to the address that it was queued for, and to nobody else.
  claim before mail.try_send_smtp(_, _, message, _, _) {
    message.to.size == 1
      and message.cc.is_empty()
      and message.bcc.is_empty()
      and smtp.Address.parse_international(queued.value.to) == message.to[0].address
  }

  // It only leaves the queue as sent if the relay took it.
  claim if succeeds {
    any mail.try_send_smtp returned verdict { jobs.require_sent(verdict) returned _ }
  }

  address = smtp.Address.parse_international(queued.value.to)
    else fail jobs.give_up(error.other("the customer's address can't be read"))
  message = smtp.Mail {
    sender: smtp.Mailbox { name: "", address: @sender },
    to: [smtp.Mailbox { name: "", address }],
    subject: queued.value.subject,
    text: queued.value.text,
  }

  jobs.require_sent(mail.try_send_smtp(@relay, queued.idempotency_key, message))
}
