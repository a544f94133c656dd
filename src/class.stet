// The graduating class. Each graduate's cap is known by their initial, which is also its key.

pub table Graduate | initial: Char | first_name: Str | subject: Str {
  ada              | 'A'           | "Ada"           | "Mathematics"
  bo               | 'B'           | "Bo"            | "Meteorology"
  cleo             | 'C'           | "Cleo"          | "Classics"
  dev              | 'D'           | "Dev"           | "Drama"
  esme             | 'E'           | "Esme"          | "Economics"
  finn             | 'F'           | "Finn"          | "Forestry"
  gus              | 'G'           | "Gus"           | "Undeclared"
  hana             | 'H'           | "Hana"          | "History"
  ines             | 'I'           | "Ines"          | "Law"
  jo               | 'J'           | "Jo"            | "Journalism"
  kofi             | 'K'           | "Kofi"          | "Ornithology"
}

pub const class_size = 11

expect Graduate.all.size == class_size
