import /src/samples

fn form_in(kind: Kind, text: Str) -> Form {
  phrases = samples.sample_vocabulary()
  read(text, kind, phrases.choices_for(kind), samples.directory_of("Ana and Luis Ortega")).form
}

test form_in {
  :replies, "no"                  => :ordinary
  :replies, "Ana no: nuts"        => :ordinary
  :replies, "Attending: no"       => :labeled(:no)
  :replies, "Attending: no (0)"   => :labeled(:no)
  :meals, "Attending: no"         => :ordinary
  :replies, "No (0)"              => :reply_and_zero(:no)
  :replies, "Pending - 0"         => :reply_and_zero(:unsure)
  :meals, "Declined (0)"          => :reply_and_zero(:no)
  :replies, "No (0), Ana no nuts" => :zero_among_words
  :replies, "Yes (2), No (0)"     => :ordinary
  :replies, "Luis no (0)"         => :ordinary
}
