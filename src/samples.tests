// The example menu and titles, for the tests of other modules.
import ./menu
import ./titles

pub const menu_file: [u8] = embed "../example/menu.csv"
pub const titles_file: [u8] = embed "../example/titles.csv"

pub fn sample_menu() -> menu.Menu {
  menu.parse(menu_file) catch e { panic("{e.message}") }
}

pub fn sample_titles() -> titles.Titles {
  titles.parse(titles_file) catch e { panic("{e.message}") }
}
