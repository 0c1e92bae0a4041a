import ./samples

// Shows each name as title|given|surname|suffix, with a ? after a guess.
fn resolved(run: Str) -> Text {
  table = samples.sample_titles()
  written = run.split_text(" and ").map(each => read(words.split(each), table))
  resolve(written)
    .map(each => {
      name = each.name
      "{name.title}|{name.given}|{name.surname}|{name.suffix}"
        + if each.is_guess { "?" } else { "" }
    })
    .join(", ")
}

test "a first name takes the next surname" {
  expect resolved("Ana and Luis Ortega") == "|Ana|Ortega|, |Luis|Ortega|"
  expect resolved("Ana and Mia and Luis Ortega.") == "|Ana|Ortega|, |Mia|Ortega|, |Luis|Ortega|"
  expect resolved("Ana and Luis Ortega and Sue and Tom Hill")
    == "|Ana|Ortega|, |Luis|Ortega|, |Sue|Hill|, |Tom|Hill|"
  expect resolved("Sue and Tom J. Hill Jnr") == "|Sue|Hill|, |Tom J.|Hill|Jr."
}

test "nobody else is given a surname" {
  expect resolved("Ana Ruiz and Luis Ortega") == "|Ana|Ruiz|, |Luis|Ortega|"
  expect resolved("Luis Ortega and Ana") == "|Luis|Ortega|, |Ana||"
  expect resolved("Grandma and Luis Ortega") == "Grandma|||, |Luis|Ortega|"
  expect resolved("Mr Hill and Ms Ruiz") == "Mr||Hill|, Ms||Ruiz|"
}

test "a surname keeps its small words" {
  expect resolved("Ana and Luis de la Cruz") == "|Ana|de la Cruz|, |Luis|de la Cruz|"
  expect resolved("Mr and Mrs Van Dyke") == "Mr||Van Dyke|, Mrs||Van Dyke|"
  expect resolved("Van Nguyen") == "|Van|Nguyen|"
  expect resolved("José Ortega y Gasset") == "|José|Ortega y Gasset|"
}

test "titles" {
  expect resolved("mister and MRS. Hill") == "Mr||Hill|, Mrs||Hill|"
  expect resolved("Drs Ana and Luis Ortega") == "Dr|Ana|Ortega|, Dr|Luis|Ortega|"
  expect resolved("Rev Dr Sue Hill PhD") == "Rev Dr|Sue|Hill|PhD"
  expect resolved("Lieutenant Colonel Hill") == "Lt Col||Hill|"
  expect resolved("Aunt Sue and Uncle Tom Hill") == "Aunt|Sue|Hill|, Uncle|Tom|Hill|"
  expect resolved("Mr and Dr Sue Hill") == "Mr||Hill|, Dr|Sue|Hill|"
  expect resolved("Junior Murray") == "|Junior|Murray|"
}

test "a name that could be read another way is marked as a guess" {
  expect resolved("Mr and Mrs Tom Hill Jr") == "Mr|Tom|Hill|Jr.?, Mrs||Hill|"
  expect resolved("Mr Tom and Mrs Sue Hill") == "Mr|Tom|Hill|?, Mrs|Sue|Hill|"
  expect resolved("Mr Lee and Ms Sue Hill") == "Mr||Lee|?, Ms|Sue|Hill|"
  expect resolved("Mrs Lee and Mrs Sue Hill") == "Mrs||Lee|?, Mrs|Sue|Hill|"
  expect resolved("Ana and Mr Hill") == "|Ana|Hill|?, Mr||Hill|"
  expect resolved("Ana and Luis Ortega Ruiz") == "|Ana|Ruiz|?, |Luis Ortega|Ruiz|"
}
