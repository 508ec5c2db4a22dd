// What people are called.
import server/store

// A form shows the message that follows each `where`.
pub type UserName = Text
  where not it.is_blank() and it.char_count() <= 100, "Enter a name of up to 100 characters."

pub type Names = store.Table<Text, UserName>  // by user id
