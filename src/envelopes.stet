// What notices and reminders both need to get a letter to its reader.
import error
import smtp
import server/jobs
import ./letters { Letter }
import ./mail_settings { Mailer }
import ./state { database }

// The mail that takes a letter to this person alone, or none if their account has gone.
pub fn addressed(mailer: Mailer, user_id: Str, letter: Letter) -> smtp.Mail? {
  member = try database.members().get(user_id)
  address =
    smtp.Address.parse_international(member.name) else fail jobs.give_up(error.other("bad address"))

  smtp.Mail {
    sender: smtp.Mailbox { name: "", address: mailer.sender },
    to: [smtp.Mailbox { name: "", address }],
    subject: letter.subject,
    text: letter.text,
  }
}
