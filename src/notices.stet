// The mail that tells a manager that a day is waiting, and an employee that a report is decided. It
// only has a link, so that no expense leaves the app.
import error
import json { Json }
import smtp
import server/backend { Tx, User }
import server/jobs
import server/mail
import ./access
import ./mail_settings { Mailer }
import ./report { Report }
import ./state { database, State }

// A manager's mail is held this long, so that an employee can't flood them by submitting again.
const gathering_time = 5m

type Topic = waiting | decided(report_id: Text)

data Notice { user_id: Text, topic: Topic }

Notice is Json { is_saved = true }

data Notices {}

Notices is jobs.Queue {
  name = "notices"
  Value = Notice
}

pub fn tell_approvers(db: State, edit tx: Tx, owner_id: Str, submitted: Report) {
  for day in submitted.days {
    id = db.pending_route(owner_id, submitted.budgeted(day))?.approver_id else continue
    tell_manager(edit tx, id)
  }
}

// Tells each manager who has gained a day since `earlier`. `officer` works in finance.
pub fn tell_new_approvers(db: State, edit tx: Tx, officer: User, earlier: State) {
  for stored in db.reports.all_by(it => it.pending_since).values() {
    submitted = access.read_whole(officer, stored) else continue
    for day in submitted.days {
      budgeted = submitted.budgeted(day)
      id = db.pending_route(stored.owner, budgeted)?.approver_id else continue
      if earlier.pending_route(stored.owner, budgeted)?.approver_id != id {
        tell_manager(edit tx, id)
      }
    }
  }
}

// One mail covers all that's waiting for them.
fn tell_manager(edit tx: Tx, id: Str) {
  if Notices {}.count_for(tx, id) == 0 {
    Notices {}.add(edit tx, id, Notice { user_id: id, topic: :waiting })
  }
}

pub fn tell_owner(edit tx: Tx, owner_id: Str, report_id: Str) {
  Notices {}.add(edit tx, report_id, Notice { user_id: owner_id, topic: :decided(report_id) })
}

// Sends notices until the server stops. account_mail.stet logs what's wrong with the settings.
pub fn send_all() {
  (mailer, site_url) = (mail_settings.mailer(), mail_settings.site_url()) catch _ { return }
  Notices {}.run_calls(database, :one_peer, job => send(mailer, site_url, job))
}

fn send(mailer: Mailer, site_url: Href, job: jobs.Job<Notice>) {
  time_left = job.added_at + gathering_time - Clock.now()
  if job.value.topic is :waiting and time_left > 0s { fail jobs.again_in(time_left) }

  member = database.members().get(job.value.user_id) else return
  if member.disabled { return }
  address =
    smtp.Address.parse_international(member.name) else fail jobs.give_up(error.other("bad address"))
  (subject, link) = wording(job.value.topic, site_url)
  message = smtp.Mail {
    sender: smtp.Mailbox { name: "Per Diem", address: mailer.sender },
    to: [smtp.Mailbox { name: "", address }],
    subject,
    text: "{subject}:\n\n{link}\n",
  }

  with mail.Transport = mailer.relay {
    jobs.require_sent(mail.try_send(job.idempotency_key, message))
  }
}

fn wording(topic: Topic, site_url: Href) -> (Text, Href) {
  match topic {
    :waiting => ("Expenses are waiting for your decision", "{site_url}/approvals")
    :decided(id) => ("Your expense report has been decided", "{site_url}/reports/{id}")
  }
}
