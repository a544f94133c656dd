// The statues where an exhausted cap can settle, from north to south. They're evenly spaced, and
// the last one is the end of the journey.

pub table Statue | title: Str {
  founder        | "the Founder"
  donor          | "the Anonymous Donor"
  general        | "General Studies"
  horse          | "the General's Horse"
  poet           | "a Very Minor Poet"
  mayor          | "Mayor Plimsoll"
  justice        | "Justice, Peeking"
  inventor       | "the Inventor of Toast"
  dog            | "a Faithful Dog"
  thinker        | "the Overthinker"
  queen          | "Queen Maud the Late"
  pigeon         | "the Unknown Pigeon"
  explorer       | "a Lost Explorer"
  cherub         | "a Leaking Cherub"
  untitled       | "Untitled No. 4"
  admiral        | "Admiral Fathom"
  mermaid        | "the Medium Mermaid"
  registrar      | "the Registrar"
}

const spacing = 80

pub fn Statue.column(self) -> Int { (Int(self) + 1) * spacing }

pub const last_column = Statue.registrar.column()

// Whether this is the first statue that isn't behind this column.
pub spec fn Statue.is_next_from(self, column: Int) -> Bool {
  @column() >= column and every other: Statue { not (column <= other.column() < @column()) }
}

pub fn next_from(column: Int) -> Statue {
  require column <= last_column
  claim result.is_next_from(column)

  Statue.all[(max(column, 1) - 1) / spacing]
}

expect next_from(-20) == :founder and next_from(80) == :founder and next_from(81) == :donor
expect next_from(last_column) == Statue.all.last()
