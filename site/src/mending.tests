// Saved closets that hold what the editors never make.
import test_tabs { css }
import ./helpers/driving { day_cell, on_line, open_with_text }
import ./helpers/reading { hanging }
import ./rules/stored { highest_next_id }

with test_tabs

const tee = `{"shape":"tee","color":"red"}`
const hat = `{"shape":"hat","color":"red"}`

// The outfit is yesterday's.
fn saved(garments: Str, outfit: Str, next_id: Int) -> Text {
  diary = "\{\"2027-02-28\":{outfit}}"
  "\{\"wardrobe\":\{\"garments\":{garments},\"pinned\":[],\"diary\":{diary},\"next_id\":{next_id}}}"
}

test "a garment that's saved twice in a day is named and drawn once" {
  tab = open_with_text(saved("[[1,{tee}],[2,{hat}]]", "[1,1,2]", 3))
  expect tab.name_of(day_cell(1)) == "February 28, 2027: covered, in Red tee and Red hat"
  expect tab.count(css(".day .drawing")) == 2
}

test "two garments that are saved with one name are told apart, and either can be edited" {
  tab = open_with_text(saved("[[1,{tee}],[2,{tee}]]", "[2]", 3))
  expect hanging(tab) == ["Red tee", "Red tee 2"]
  expect tab.name_of(day_cell(1)) == "February 28, 2027: covered, in Red tee 2"
  tab.click(on_line("Red tee"))
  tab.click("Edit")
  tab.click("Pink")
  tab.click("Save")
  tab.reload()
  expect hanging(tab) == ["Pink tee", "Red tee 2"]
}

test "a closet that was saved with two names that only look alike still opens" {
  twin = `{"shape":"hat","color":"red","nickname":"Red  tee"}`
  tab = open_with_text(saved("[[1,{tee}],[2,{twin}]]", "[2]", 3))
  expect hanging(tab) == ["Red tee", "Red tee 2"]
}

test "garments can be added to a closet that's saved with few ids left, or none" {
  next_id = each(highest_next_id, Int.max_value())
  tab = open_with_text(saved("[[-7,{tee}],[{next_id - 1},{hat}]]", "[{next_id - 1}]", next_id))
  for shape in ["Coat", "Bag"] {
    tab.click("Add a garment")
    tab.click(shape)
    tab.click("Hang it up")
    tab.click(on_line("Sky {shape.lower_ascii()}"))
    tab.click("Pin to the line")
  }

  tab.reload()
  expect hanging(tab) == ["Red tee", "Red hat", "Sky coat, pinned", "Sky bag, pinned"]
  expect tab.name_of(day_cell(1)) == "February 28, 2027: covered, in Red hat"
}

test "a closet that's saved with huge ids is still drawn" {
  id = 9_000_000_000_000_000_000
  garments =
    "[[1,\{\"shape\":\"hat\",\"color\":\"red\"}],[{id},\{\"shape\":\"tee\",\"color\":\"red\"}]]"
  tab = open_with_text(
    "\{\"wardrobe\":\{\"garments\":{garments},\"pinned\":[],\"diary\":\{\"2027-02-01\":[1,{id}]},\"next_id\":{id + 1}}}"
  )
  expect hanging(tab) == ["Red hat", "Red tee"] and tab.count(css(".thread, .packed")) == 3
}
