import ./samples

fn shown(cell: Str) -> Text {
  split(words.split(cell), samples.sample_titles())
    .map(segment => {
      "{segment.link} {words.quote(segment.words)}"
        + segment.asides.map(aside => " <{words.quote(aside.words)}>").join("")
    })
    .join(" | ")
}

expect shown("Ana, and Luis Ortega +2") == "apart Ana | and_also Luis Ortega | and_also 2"
expect shown("Tom Hill, Jr.\nkids: Mia") == "apart Tom Hill Jr. | apart kids | introduces Mia"
expect shown("Ana (no nuts, vegan) Ortega (age 9") == "apart Ana Ortega <no nuts, vegan> <age 9>"
expect shown(" , ") == ""
