// Makes the four files, and the line that sums them up, from the rows of the guest list.
import ./chart
import ./floor_plan { FloorPlan }
import ./guest_list { Entry }
import ./kitchen
import ./latest
import ./letter
import ./menu { Menu }
import ./party { Party }
import ./records
import ./repeats { Replaced }
import ./titles { Titles }
import ./vocabulary

pub data Output { name: Text, contents: Text }
pub data Report { outputs: List<Output>, summary: Text, replaced: List<Replaced> }

spec fn Report.has(self, name: Str, contents: Text) -> Bool {
  any output in @outputs { output.name == name and output.contents == contents }
}

fn unpack_all(
  entries: [Entry],
  title_table: Titles,
  dishes: Menu,
  plan: FloorPlan?,
  keeps_latest: Bool,
) -> List<Party> {
  claim if keeps_latest {
    result == latest.unpack_all(entries, title_table, vocabulary.for_menu(dishes), plan)
  } else {
    result.size == entries.size and every at, entry in entries {
      result[at] == party.unpack(entry, title_table, vocabulary.for_menu(dishes), plan)
    }
  }

  phrases = vocabulary.for_menu(dishes)
  if keeps_latest {
    return latest.unpack_all(entries, title_table, phrases, plan)
  }

  entries.map(entry => party.unpack(entry, title_table, phrases, plan))
}

pub fn make(
  entries: [Entry],
  title_table: Titles,
  dishes: Menu,
  plan: FloorPlan? = none,
  keeps_latest: Bool = false,
) -> Report {
  // Each file is made from every row.
  spec all = unpack_all(entries, title_table, dishes, plan, keeps_latest)
  claim result.has(
    "people.csv",
    records.to_csv(all.flat_map(each => records.for_everyone(each)), plan is not none),
  )
  claim result.has("place-cards.csv", records.to_csv(place_cards(all, plan), plan is not none))
  claim result.has("kitchen.txt", kitchen.sheet(all, dishes, plan))
  claim result.has(
    "questions.txt",
    letter.write(all, dishes, vocabulary.for_menu(dishes), plan).text,
  )

  parties = unpack_all(entries, title_table, dishes, plan, keeps_latest)
  people = parties.flat_map(each => records.for_everyone(each))
  cards = place_cards(parties, plan)
  questions = letter.write(parties, dishes, vocabulary.for_menu(dishes), plan)
  seated = if plan is none { "" } else { ", {count_seated(parties).with_commas()} seated" }
  replaced: List<Replaced> = if keeps_latest {
    repeats.replaced_rows(entries, title_table)
  } else {
    []
  }

  ending = if keeps_latest { ", {replaced.size.with_noun("row", "rows")} replaced" } else { "" }
  Report {
    outputs: [
      Output { name: "people.csv", contents: records.to_csv(people, plan is not none) },
      Output { name: "place-cards.csv", contents: records.to_csv(cards, plan is not none) },
      Output { name: "kitchen.txt", contents: kitchen.sheet(parties, dishes, plan) },
      Output { name: "questions.txt", contents: questions.text },
    ],
    summary: [
      people.size.with_noun("person", "people"),
      "{cards.size.with_commas()} attending{seated}",
      parties.sum(each => each.notes.size).with_noun("note", "notes"),
      questions.question_count.with_noun("question", "questions"),
    ].join(", ") + ending,
    replaced,
  }
}

fn place_cards(parties: [Party], plan: FloorPlan?) -> List<records.Record> {
  claim if plan is some(known) {
    result == records.cards_by_table(chart.draw(parties, known))
  } else {
    result == parties.flat_map(each => records.place_cards(each))
  }

  if plan is some(known) { return records.cards_by_table(chart.draw(parties, known)) }
  parties.flat_map(each => records.place_cards(each))
}

fn count_seated(parties: [Party]) -> Int {
  parties.sum(
    each => each.people.count(person => person.is_attending() and person.table is not none)
  )
}

// If no household is repeated, the four files are the same with and without --latest.
pub proof fn latest_only_changes_repeats(
  entries: [Entry],
  title_table: Titles,
  dishes: Menu,
  plan: FloorPlan?,
) {
  require repeats.has_no_repeats(entries, title_table)
  claim if make(entries, title_table, dishes, plan, keeps_latest: true) returns with_latest {
    if make(entries, title_table, dishes, plan, keeps_latest: false) returns plain {
      with_latest.outputs == plain.outputs
    }
  }

  prove if unpack_all(entries, title_table, dishes, plan, true) returns with_latest {
    if unpack_all(entries, title_table, dishes, plan, false) returns plain {
      identical(with_latest, plain)
    }
  }
}
