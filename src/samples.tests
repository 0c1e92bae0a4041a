// The example menu, titles and tables, and helpers for the tests of other modules.
import ./floor_plan
import ./household
import ./mentions { Directory }
import ./menu { Dish }
import ./statements { Statement }
import ./titles
import ./vocabulary

pub const menu_file: [u8] = embed "../example/menu.csv"
pub const titles_file: [u8] = embed "../example/titles.csv"
pub const tables_file: [u8] = embed "../example/tables.csv"

pub const sea_bass = Dish { name: "Sea bass", is_for_children: false }
pub const roast_beef = Dish { name: "Roast beef", is_for_children: false }
pub const childs_meal = Dish { name: "Child's meal", is_for_children: true }

pub fn sample_menu() -> menu.Menu {
  menu.parse(menu_file) catch e { panic("{e.message}") }
}

pub fn sample_titles() -> titles.Titles {
  titles.parse(titles_file) catch e { panic("{e.message}") }
}

pub fn sample_plan() -> floor_plan.FloorPlan {
  floor_plan.parse(tables_file) catch e { panic("{e.message}") }
}

// The guests are labeled "Seat 0", "Seat 1" and so on.
pub fn directory_of(names: Str) -> Directory {
  guests = household.read(names, none, sample_titles()).guests
  Directory(guests, List.filled_by(guests.size, at => "Seat {at}"))
}

pub fn sample_vocabulary() -> vocabulary.Vocabulary { vocabulary.for_menu(sample_menu()) }

// Describes the statement, as in "2 Sea bass" or "[0, 1] yes".
pub fn summary(statement: Statement) -> Text {
  choice = match statement.choice {
    :dish(dish) => dish.name
    :no_dish_yet => "undecided"
    :reply(reply) => reply.name
  }

  if statement.subject is some(subject) { return "{subject.people} {choice}" }
  if statement.count is some(count) { "{count} {choice}" } else { choice }
}
