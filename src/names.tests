import sim
import system { FakeDisk }
import ./archive { Archive }
import ./finder
import ./folders { file_order }
import ./products { Product }
import ./shop { Shop }

with Fs, Disk, FileInfo, FileControl = FakeDisk.new()

// `look` is what the character counts as in a search.
table Character | typed: Str | look: Str {
  small         | "e"        | "e"
  capital       | "E"        | "e"
  accented      | "é"        | "é"
  space         | " "        | " "
  no_break      | "\u{a0}"   | " "
  narrow        | "\u{202f}" | " "
  straight      | "'"        | "'"
  opening       | "‘"        | "'"
  closing       | "’"        | "'"
  backtick      | "`"        | "`"
  hyphen        | "-"        | "-"
}

fn typed(characters: [Character]) -> Text { characters.map(each => each.typed).join("") }

fn look_of(characters: [Character]) -> Text {
  var look = characters.map(each => each.look).join("")
  while look.contains("  ") { look = look.replace("  ", " ") }
  look.trim()
}

fn expect_found_by_look(name: [Character], sought: [Character]) {
  if look_of(sought).is_empty() { return }  // That isn't a search for a name.
  is_match = look_of(name).contains(look_of(sought))

  file_order(1, typed(name))
  var archive = Archive.open("orders")
  expect archive.search(typed(sought)).matches.is_empty() != is_match

  store = Shop { name: "Shop", products: [Product { code: "X", name: "x{typed(name)}", price: 1 }] }
  expect finder.matches(store, typed(sought)).is_empty() != is_match
}

test "two characters match in a name just if they look the same" {
  expect_found_by_look([:small, each(Character.all), :small], [:small, each(Character.all), :small])
}

test "a customer or a product is found just if its name looks as if it has the text" (
  name: [Character; 8],
  sought: [Character; 3],
) {
  expect_found_by_look(name, sought)

  // The same name, spelled another way, and with its spaces doubled.
  respelled = name.flat_map(character => {
    twin = sim.one_of(Character.all.filter(other => other.look == character.look))
    List.filled(if twin.look == " " { 2 } else { 1 }, twin)
  })

  expect_found_by_look(name, respelled)
}
