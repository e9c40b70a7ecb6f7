// Someone who can be asked about a folder. They needn't have an account.
import email { Email }

// A form shows the message that follows each `where`.
pub type Name = Text
  where not it.is_blank() and it.char_count() <= 100, "Enter a name of up to 100 characters."

// People are told apart by their addresses. The name is only for show.
pub data Person { name: Name, email: Email }
