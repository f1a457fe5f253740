// Tells a cook that their question has been answered, or has a check. The mail has only a link, so
// it gives away nothing about their lists.
import error
import smtp
import server/backend { Tx }
import server/jobs
import server/mail
import ./account_mail
import ./mail_settings { Mailer }
import ./state { database }

// A job's owner is the cook, and its value is the question's id.
data AnswerMails {}

AnswerMails is jobs.Queue { name = "answer_mails" }

data CheckMails {}

CheckMails is jobs.Queue { name = "check_mails" }

table News | subject: Str                      | opening: Str {
  answered | "Your question has been answered" | "An editor has answered your question."
  checked  | "An editor needs your reply"      | "An editor has something to ask you."
}

pub fn queue_answer(edit tx: Tx, cook_id: Str, question_id: Str) {
  AnswerMails {}.add(edit tx, cook_id, question_id)
}

pub fn queue_check(edit tx: Tx, cook_id: Str, question_id: Str) {
  CheckMails {}.add(edit tx, cook_id, question_id)
}

// These run until the server stops. `account_mail.send_links` logs what's wrong with the settings.
pub fn send_answers() {
  (mailer, site_url) = account_mail.read_settings() catch _ { return }
  AnswerMails {}.run_calls(database, :one_peer, job => send(mailer, site_url, :answered, job))
}

pub fn send_checks() {
  (mailer, site_url) = account_mail.read_settings() catch _ { return }
  CheckMails {}.run_calls(database, :one_peer, job => send(mailer, site_url, :checked, job))
}

fn send(mailer: Mailer, site_url: Href, news: News, job: jobs.Job<Text>) {
  cook_id = database.state().questions.get(job.value)?.cook_id else return
  cook = database.members().get(cook_id) else return
  if cook.disabled { return }
  address =
    smtp.Address.parse_international(cook.name) else fail jobs.give_up(error.other("bad address"))
  link: Href = "{site_url}/questions/{job.value}"
  message = smtp.Mail {
    sender: smtp.Mailbox { name: "", address: mailer.sender },
    to: [smtp.Mailbox { name: "", address }],
    subject: news.subject,
    text: "{news.opening} You can read it here:\n\n{link}\n",
  }

  jobs.require_sent(mail.try_send_smtp(mailer.relay, job.idempotency_key, message))
}
