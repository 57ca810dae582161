// What the user types into a dialog, and how it's read.
import unicode
import ./music { Range }
import ./songbook { Name, Singer }

pub table Field | label: Str | hint: Str {
  singer_name   | "Name"     | ""
  voice         | "Range"    | "lowest and highest note, such as G3-E5"
}

// What a form is for. `replacing` is a position in the songbook, or none to add to it.
pub type Purpose = singer(replacing: Size?)

pub data Entry { field: Field, text: Text = "" }
pub data Mistake { field: Field, reason: Text }
pub data Form { purpose: Purpose, title: Text, entries: List<Entry>, problem: Text? = none }

pub fn for_singer(replacing: Size?, singer: Singer?) -> Form {
  Form {
    purpose: :singer(replacing),
    title: if replacing is none { "New singer" } else { "Edit singer" },
    entries: [entry(:singer_name, singer?.name), entry(:voice, singer?.range)],
  }
}

fn entry<T: Shown>(field: Field, value: T?) -> Entry {
  Entry { field, text: if value is some(shown) { "{shown}" } else { "" } }
}

pub fn Form.read_singer(self) -> Singer {
  Singer { name: @name(:singer_name), range: @parsed<Range>(:voice) }
}

fn Form.typed(self, field: Field) -> Str {
  at = @entries.find_where(entry => entry.field == field) else panic("this form has no {field}")
  unicode.trim(@entries[at].text)
}

fn Form.name(self, field: Field) -> Name {
  Name.of(@typed(field)) else fail Mistake { field, reason: "can't be blank" }
}

fn Form.parsed<T: FromText>(self, field: Field) -> T {
  T.read(@typed(field)) else fail Mistake { field, reason: T.misfit }
}
