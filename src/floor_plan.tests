test "reads the tables in order, as they're spelled" {
  expect parse("seats,TABLE\n1,Top Table\n\n999, 4 \n").tables == [
    Table { position: 0, name: "Top Table", seats: 1 },
    Table { position: 1, name: "4", seats: 999 },
  ]
}

fn found(name: Str) -> Text? {
  plan = parse("Table,Seats\nTop Table,2\n4,4\n12,4\n1.2,4\nÉtoile,4\nBride & Groom,2".bytes)
  copy try plan.find(words.split(name))?.name
}

test "a name matches ignoring case, and the word \"table\" before or after" {
  expect found(each("4", "Table 4", "4 TABLE")) == "4"
  expect found(each("top", "TOP TABLE", "table Top")) == "Top Table"
  expect found("ÉTOILE") == "Étoile"
  expect found("bride&groom") == "Bride & Groom"
}

test "nothing else is ignored" {
  expect found("1.2") == "1.2" and found("12") == "12"
  expect found(each("", "table", "40", "04", "four", "4 4", "Bride", "the top table")) is none
}

test "a plan with no tables, or without one of its columns, is refused" {
  expect parse("") fails Problem { message: "it's empty" }
  expect parse("Table,Seats\n") fails Problem { message: "it lists no tables" }
  expect parse("Table\n4") fails Problem { message: "its first row has no \"Seats\" heading" }
  expect parse("Seats\n4") fails Problem { message: "its first row has no \"Table\" heading" }
}

test "a blank or repeated table is refused" {
  expect parse("Table,Seats\n{each("", " ", "Table")},4".bytes) fails Problem {
    message: "row 2: the table has no name",
  }

  expect parse("Table,Seats\nTop,2\n4,4\ntop table,6") fails Problem {
    message: "row 4: \"top table\" is already listed, as \"Top\"",
  }
}

test "seats are a whole number from 1 to 999" {
  seats = each("", "0", "1000", "-1", "2.5", "8x", "lots", "99999999999999999999")
  expect parse("Table,Seats\nTop,{seats}".bytes) fails Problem {
    message: "row 2: \"Seats\" has to be a number from 1 to 999",
  }
}
