// The example menu and titles, for the tests of other modules.
import ./household
import ./mentions { Directory }
import ./menu
import ./titles

pub const menu_file: [u8] = embed "../example/menu.csv"
pub const titles_file: [u8] = embed "../example/titles.csv"

pub fn sample_menu() -> menu.Menu {
  menu.parse(menu_file) catch e { panic("{e.message}") }
}

pub fn sample_titles() -> titles.Titles {
  titles.parse(titles_file) catch e { panic("{e.message}") }
}

// The guests are labeled "Seat 0", "Seat 1" and so on.
pub fn directory_of(names: Str) -> Directory {
  guests = household.read(names, none, sample_titles()).guests
  Directory(guests, List.filled_by(guests.size, at => "Seat {at}"))
}
