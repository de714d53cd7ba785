// Email addresses, spelled in one way so that they can be compared.
import smtp
import server/account

// It's in lower case, as server/email_codes has it when it mails or checks a code.
pub type Email { spelling: Text }

pub Email is Shown {
  fn text(self) -> Text { @spelling }
}

pub Email is FromText {
  misfit = "must be an email address"

  fn read(text: Str) -> Email? {
    // A member whose address can't be sent a code could never sign in.
    if not account.is_email(text) { return none }
    address = try smtp.Address.parse(text)
    Email { spelling: address.as_str().lower_ascii() }
  }
}

expect Email.read("Ann@Example.COM") == Email.read("ann@example.com")
expect Email.read("ann@example.com") is not none and Email.read("ann") is none
