// Saved closets that hold what the editors never make.
import test_tabs { css }
import ./fixtures { day_cell, open_with_text }

with test_tabs

const tee = `{"shape":"tee","color":"red"}`
const hat = `{"shape":"hat","color":"red"}`

// The outfit is yesterday's.
fn saved(garments: Str, outfit: Str, next_id: Int) -> Text {
  diary = "\{\"2027-02-28\":{outfit}}"
  "\{\"wardrobe\":\{\"garments\":{garments},\"pinned\":[],\"diary\":{diary},\"next_id\":{next_id}}}"
}

test "a garment that's saved twice in a day is named and drawn once" {
  tab = open_with_text(saved("[[1,{tee}],[2,{hat}]]", "[1,1,2]", 3))
  expect tab.name_of(day_cell(1)) == "February 28, 2027: covered, in Red tee and Red hat"
  expect tab.count(css(".day .drawing")) == 2
}
