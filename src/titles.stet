// The venue's table of titles.
import ./sheet
import ./special/colon { words_of }
import ./words { Phrasebook }

pub type Kind =
  | formal    // goes with a surname, as in "Dr Ortega"
  | wife      // is formal, and may be written with a husband's name, as in "Mr and Mrs John Smith"
  | familiar  // goes with a first name, as in "Aunt Sue"
  | child     // goes with a child's first name, as in "Master Leo"
  | suffix    // follows the name, as in "John Smith Jr."

// `printed` is what a place card shows for one person, even if the list had a plural.
pub data Title { printed: Text, kind: Kind, is_plural: Bool = false }

pub type Titles = Phrasebook<Title>

pub fn parse(bytes: [u8]) -> Titles {
  file = sheet.parse(bytes)
  title_column = file.required_column("Title")
  var titles = Phrasebook<Title>()
  for row in file.rows {
    printed = row.cell(title_column)
    if printed.is_empty() { fail row.problem("the title is blank") }

    kind_name = row.cell(file.column("Kind")).lower_ascii()
    kind = Kind.from_name(if kind_name.is_empty() { "formal" } else { kind_name })
      else fail row.problem("\"Kind\" has to be formal, wife, familiar, child, suffix or blank")

    for spelling in [printed] + row.items(file.column("Also written")) {
      add(edit titles, row, spelling, Title { printed, kind })
    }

    for spelling in row.items(file.column("Plural")) {
      add(edit titles, row, spelling, Title { printed, kind, is_plural: true })
    }
  }

  titles
}

fn add(edit titles: Titles, row: sheet.Row, spelling: Str, title: Title) {
  phrase = words_of(spelling)
  if titles.get(phrase) is some(other) and other != title {
    fail row.problem("\"{spelling}\" already means {other.printed}")
  }

  titles.put(phrase, title)
}

test "finds a title however it's written" {
  titles = parse("Title,Also written,Plural,Kind\nDr,Doctor,Drs\nMrs,,,Wife")
  expect titles.get(words_of("DOCTOR")) == Title { printed: "Dr", kind: :formal }
  expect titles.get(words_of("Drs.")) == Title { printed: "Dr", kind: :formal, is_plural: true }
  expect titles.get(words_of("mrs.")) == Title { printed: "Mrs", kind: :wife }
}

expect parse("Title\nDr\nDr.") fails sheet.Problem { message: "row 3: \"Dr.\" already means Dr" }
expect parse("Title,Kind\nDr,medical") fails sheet.Problem { .. }
