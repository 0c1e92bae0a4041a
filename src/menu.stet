// The venue's dishes, and what couples call them.
import ./sheet { Problem }
import ./special/colon { words_of }
import ./words { Phrasebook }

pub data Dish { name: Text, is_for_children: Bool }

// `spellings` has every way to order a dish.
pub type Menu { pub readonly dishes: List<Dish>, pub readonly spellings: List<(Text, Dish)> }
  // No dish is listed twice, so none is counted twice.
  claim have_own_names(@dishes)

pub spec fn have_own_names(dishes: [Dish]) -> Bool {
  every later in 0..dishes.size {
    every earlier in 0..later { dishes[earlier].name != dishes[later].name }
  }
}

pub fn Menu.has(self, dish: Dish) -> Bool { @dishes.any(listed => listed.name == dish.name) }

pub fn parse(bytes: [u8]) -> Menu {
  file = sheet.parse(bytes)
  name_column = file.required_column("Dish")
  var dishes = List<Dish>(), spellings = List<(Text, Dish)>(), owners = Phrasebook<Text>()
  for row in file.rows {
    name = row.cell(name_column)
    if name.is_empty() { fail row.problem("the dish has no name") }
    if dishes.any(dish => dish.name == name) { fail row.problem("{name} is listed twice") }

    is_for_children = match row.cell(file.column("For")).lower_ascii() {
      "" | "adult" | "adults" => false
      "child" | "children" => true
      else => fail row.problem("\"For\" has to be adults, children or blank")
    }

    dish = Dish { name, is_for_children }
    for spelling in [name] + row.items(file.column("Also called")) {
      phrase = words_of(spelling)
      if owners.get(phrase) is some(other) and other != name {
        fail row.problem("\"{spelling}\" already means {other}")
      }

      owners.put(phrase, name)
      spellings.push((spelling, dish))
    }

    dishes.push(dish)
  }

  if dishes.is_empty() { fail Problem { message: "it lists no dishes" } }
  Menu { dishes, spellings }
}

test "reads dishes and their other names" {
  menu = parse("Dish,Also called,For\nSea bass,fish; bass\nPasta,,Children\n")
  expect menu.dishes.map(dish => dish.is_for_children) == [false, true]
  expect menu.spellings.map(((spelling, dish)) => "{spelling}={dish.name}").join(", ")
    == "Sea bass=Sea bass, fish=Sea bass, bass=Sea bass, Pasta=Pasta"
}

expect parse("Dish,Also called\nCod,fish\nBass,Fish") fails Problem {
  message: "row 3: \"Fish\" already means Cod",
}

expect parse("Dish\nCod\nCod") fails Problem { message: "row 3: Cod is listed twice" }
expect parse("Dish,For\nCod,cats") fails Problem { .. }
expect parse("Dish,For\n,children") fails Problem { message: "row 2: the dish has no name" }
expect parse("Dish") fails Problem { message: "it lists no dishes" }
expect parse("Cod\nBass") fails Problem { message: "its first row has no \"Dish\" heading" }
