// What a change to the closet did to the garments that have blown away, and how to say it.
import ./outcome { Outcome }
import ./wardrobe { Id, Wardrobe }
import ./wind { blow_order }

const most_names = 5

// Each list is in the order of its gusts.
pub data Turnover { taken: List<Id>, returned: List<Id> }

pub fn Turnover.new(before: Wardrobe, was: Outcome, after: Wardrobe, now: Outcome) -> Turnover {
  Turnover {
    taken: now.blown.filter(id => not was.blown.has(id) and is_in_both(before, after, id)),
    returned: was.blown.filter(id => not now.blown.has(id) and is_in_both(before, after, id)),
  }
}

// Another tab may have opened a closet in which this id is another garment's.
fn is_in_both(before: Wardrobe, after: Wardrobe, id: Id) -> Bool {
  before.garments.get(id) == after.garments.get(id)
}

// A garment is listed just when it has left the suitcase or returned to it, unless it was deleted
// or merged away.
pub proof fn nothing_goes_unlisted(before: Wardrobe, after: Wardrobe, strength: Size) {
  spec was = Outcome(before, blow_order(before), strength)
  spec now = Outcome(after, blow_order(after), strength)
  spec turnover = Turnover(before, was, after, now)
  claim every id, garment in after.garments {
    if before.garments.get(id) == garment {
      turnover.taken.has(id) == (was.remaining.has(id) and not now.remaining.has(id))
        and turnover.returned.has(id) == (now.remaining.has(id) and not was.remaining.has(id))
    }
  }

  claim every id in turnover.taken { after.garments.has(id) }
  claim every id in turnover.returned { after.garments.has(id) }
}

pub fn Turnover.message(self, wardrobe: Wardrobe) -> Text? {
  claim (result is none) == (@taken.is_empty() and @returned.is_empty())

  var sentences = List<Text>()
  if not @taken.is_empty() {
    sentences.push("The wind took {names_of(@taken, wardrobe)}.")
  }

  if not @returned.is_empty() { sentences.push("{names_of(@returned, wardrobe)} came back.") }
  if sentences.is_empty() { none } else { sentences.join("\n\n") }
}

fn names_of(ids: [Id], wardrobe: Wardrobe) -> Text {
  var names = ids[..min(ids.size, most_names)].map(id => wardrobe.garments[id].title())
  if ids.size > most_names { names.push("{(ids.size - most_names).with_commas()} more") }
  last = names.pop() else panic("an empty group is left out")
  if names.is_empty() { last } else { "{names.join(", ")} and {last}" }
}
