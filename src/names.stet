// What people are called, and which accounts may be one person's.
import unicode
import server/store

// A form shows the message that follows each `where`.
pub type UserName = Text
  where not it.is_blank() and it.char_count() <= 100, "Enter a name of up to 100 characters."

pub type Names = store.Table<Text, UserName, store.InMemory, NameIndexes>  // by user id

pub data NameIndexes { as_read: store.Index<Text> }

pub NameIndexes is store.Indexes<Text, UserName> {
  fn add_keys(edit self, _id: Text, name: UserName) {
    claim every key: Text {
      @as_read.has(key) == (key == as_read(name) or (old @as_read).has(key))
    }

    @as_read.add(as_read(name))
  }
}

// Leaves out what a reader wouldn't notice: case, extra spaces and invisible characters.
fn as_read(name: Str) -> Text {
  visible = unicode.split_where(name, unicode.is_default_ignorable).join("")
  unicode.name_key(unicode.words(visible).join(" "))
}

// Returns their ids, including those of people who have left.
pub fn accounts_named(names: Names, name: Str) -> List<Text> {
  claim every id: Text {
    result.has(id) == (names.row(id) is some(theirs) and as_read(theirs) == as_read(name))
  }

  names.all_with_key(it => it.as_read, as_read(name)).keys()
}

// An address can't be changed, so someone who needs a new one gets a second account. Only their
// name connects the two.
pub fn accounts_of(names: Names, id: Str) -> List<Text> {
  claim every other: Text { result.has(other) == is_same_person(names, id, other) }

  name = names.get(id) else return [id]
  accounts_named(names, name)
}

pub spec fn is_same_person(names: Names, id: Str, other: Str) -> Bool {
  id == other
    or (names.row(id) is some(name)
      and names.row(other) is some(theirs)
      and as_read(name) == as_read(theirs))
}
