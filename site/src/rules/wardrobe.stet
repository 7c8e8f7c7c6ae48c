// Everything that a person tells the page: her garments, which are pinned, and what she wore
// on each day and for what occasion.
import json { Json }
import time { Date }
import ./choice { Choice }
import ./garment { Garment }
import ./occasion { Occasion }
import ./stored { Stored }

pub type Id = Int

// The garments that were worn on one day.
pub type Outfit = List<Id>

pub data NameTaken {}

pub type Wardrobe {
  pub readonly garments: Map<Id, Garment>,
  pub readonly pinned: Set<Id>,
  pub readonly diary: Map<Date, Outfit>,
  pub readonly occasions: Map<Date, Occasion>,
  next_id: Id,
}
  // An empty outfit would count as covered in any wind, and so would flatter the figures.
  claim every _, outfit in @diary { not outfit.is_empty() }
  claim every _, outfit in @diary {
    every id in outfit { @garments.has(id) }
  }
  claim every _, outfit in @diary { outfit.all_distinct(id => id) }
  claim every day, _ in @occasions { @diary.has(day) }
  claim every id in @pinned { @garments.has(id) }
  claim every id, _ in @garments { id < @next_id }
  claim have_own_names(@garments)

pub spec fn have_own_names(garments: Map<Id, Garment>) -> Bool {
  every id, garment in garments {
    every other_id, other in garments { id == other_id or not garment.is_named_like(other) }
  }
}

pub Wardrobe is Json

pub Wardrobe is StandIn {
  fn stand_in(self) -> Stored {
    Stored {
      garments: @garments,
      pinned: @pinned,
      diary: @diary,
      occasions: @occasions,
      next_id: @next_id,
    }
  }

  fn from_stand_in(take stored: Stored) -> Wardrobe? {
    claim (result is not none) == stored.is_sound()
    claim if result is some(wardrobe) { identical(wardrobe.stand_in(), stored.mended()) }

    if not stored.is_sound() { return none }
    Stored { garments, pinned, diary, occasions, next_id } = stored.mended()
    Wardrobe { garments, pinned, diary, occasions, next_id }
  }
}

pub fn Wardrobe.new() -> Wardrobe {
  Wardrobe { garments: Map(), pinned: Set(), diary: Map(), occasions: Map(), next_id: 1 }
}

pub fn Wardrobe.add(edit self, garment: Garment) -> ignorable Id {
  claim fails == any _, other in old @garments { other.is_named_like(garment) }
  claim if fails { identical(self, old self) } else { @garments.get(result) == garment }

  // The id is new, and the wind tells by it which garment was added first.
  claim if succeeds {
    every id, _ in old @garments { id < result }
  }

  claim every id, other in old @garments { @garments.get(id) == other }
  claim identical(@diary, old @diary) and identical(@pinned, old @pinned)
  claim identical(@occasions, old @occasions)

  if @garments.any((_, other) => other.is_named_like(garment)) { fail NameTaken {} }
  id = @next_id
  @garments[id] = garment
  @next_id += 1
  id
}

// Like the methods below, this ignores a garment that's unknown, as another tab may have deleted
// it.
pub fn Wardrobe.describe(edit self, id: Id, garment: Garment) {
  spec is_taken = any other_id, other in old @garments {
    other_id != id and other.is_named_like(garment)
  }

  claim fails == (is_taken and (old @garments).has(id))
  claim if succeeds and (old @garments).has(id) {
    @garments.get(id) == garment
  } else {
    identical(self, old self)
  }

  claim every other: Id {
    other == id or @garments.get(other) == (old @garments).get(other)
  }

  claim identical(@diary, old @diary) and identical(@pinned, old @pinned)
  claim identical(@occasions, old @occasions)

  if not @garments.has(id) { return }
  if @garments.any((other_id, other) => other_id != id and other.is_named_like(garment)) {
    fail NameTaken {}
  }

  @garments[id] = garment
}

pub fn Wardrobe.set_pinned(edit self, id: Id, is_pinned: Bool) {
  claim @pinned.has(id) == (is_pinned and @garments.has(id))
  claim every other: Id {
    other == id or @pinned.has(other) == (old @pinned).has(other)
  }

  claim identical(@diary, old @diary) and identical(@garments, old @garments)
  claim identical(@occasions, old @occasions)

  if is_pinned and @garments.has(id) { @pinned.add(id) } else { @pinned.swap_remove(id) }
}

// Replaces a day's outfit. With no garments, the day is left blank.
pub fn Wardrobe.log(edit self, day: Date, worn: [Id]) {
  claim every id: Id { @was_worn(id, day) == (worn.has(id) and @garments.has(id)) }
  claim every other: Date { other == day or @diary.get(other) == (old @diary).get(other) }
  claim identical(@garments, old @garments) and identical(@pinned, old @pinned)
  claim keeps_occasions(self, old self)

  // Undo takes any difference for a change, so there's none unless she could see it.
  claim if every id: Id { @was_worn(id, day) == (old self).was_worn(id, day) } {
    identical(self, old self)
  }

  outfit = once_each(worn.filter(id => @garments.has(id)))
  if @diary.get(day) is some(logged) and Set.of(logged) == Set.of(outfit) { return }
  if outfit.is_empty() {
    @diary.swap_remove(day)
    @occasions.swap_remove(day)
  } else {
    @diary[day] = outfit
  }
}

fn once_each(ids: [Id]) -> Outfit {
  claim result.all_distinct(id => id) and result.is_empty() == ids.is_empty()
  claim every id: Id { result.has(id) == ids.has(id) }

  Set.of(ids).keys()
}

// Each day that's logged has the occasion that it had before.
spec fn keeps_occasions(after: Wardrobe, before: Wardrobe) -> Bool {
  every day, _ in after.diary { after.occasions.get(day) == before.occasions.get(day) }
}

// A day that isn't logged can't have one.
pub fn Wardrobe.set_occasion(edit self, day: Date, occasion: Occasion?) {
  claim @occasions.get(day) == if @diary.has(day) { occasion } else { none }
  claim every other: Date {
    other == day or @occasions.get(other) == (old @occasions).get(other)
  }

  claim identical(self, Wardrobe { ..old self, occasions: @occasions })
  claim if (old @occasions).get(day) == occasion { identical(self, old self) }

  if not @diary.has(day) or @occasions.get(day) == occasion { return }
  if occasion is some(given) { @occasions[day] = given } else { @occasions.swap_remove(day) }
}

// Takes a garment out of the closet, and out of every day that it was worn.
pub fn Wardrobe.delete(edit self, id: Id) {
  claim not @garments.has(id)
  claim every other: Id {
    other == id or @garments.get(other) == (old @garments).get(other)
  }

  claim every other: Id {
    other == id or @pinned.has(other) == (old @pinned).has(other)
  }

  claim every day: Date {
    every other: Id {
      @was_worn(other, day) == (other != id and (old self).was_worn(other, day))
    }
  }

  claim keeps_occasions(self, old self)

  @diary = diary_without(@diary, id)
  @occasions = occasions_within(@diary, @occasions)
  @pinned.swap_remove(id)
  @garments.swap_remove(id)
}

fn diary_without(diary: Map<Date, Outfit>, id: Id) -> Map<Date, Outfit> {
  claim every day: Date { result.get(day) == outfit_without(diary.get(day), id) }

  var kept = Map<Date, Outfit>()
  for day, outfit in diary {
    invariant every any_day: Date {
      kept.get(any_day)
        == if _rest.has(any_day) { none } else { outfit_without(diary.get(any_day), id) }
    }

    if outfit_without(outfit, id) is some(rest) { kept[day] = rest }
  }

  kept
}

// This is none if nothing else was worn.
fn outfit_without(outfit: read Outfit?, id: Id) -> Outfit? {
  rest = (try outfit).filter(other => other != id)
  if rest.is_empty() { none } else { rest }
}

// The occasions of just those days that are in the diary.
pub fn occasions_within(
  diary: Map<Date, Outfit>,
  occasions: Map<Date, Occasion>,
) -> Map<Date, Occasion> {
  claim every day: Date {
    result.get(day) == if diary.has(day) { occasions.get(day) } else { none }
  }

  occasions.filter((day, _) => diary.has(day))
}

// A kind is a heading in the day's editor.
pub fn Wardrobe.can_merge(self, gone: Id, kept: Id) -> Bool {
  gone != kept
    and @garments.get(gone) is some(first)
    and @garments.get(kept) is some(second)
    and first.shape.kind == second.shape.kind
}

// Gives one garment's days and its pin to another, and takes it out of the closet.
pub fn Wardrobe.merge(edit self, gone: Id, kept: Id) {
  claim if (old self).can_merge(gone, kept) {
    is_merged_from(self, old self, gone, kept)
  } else {
    identical(self, old self)
  }

  // It never unlogs a day, changes an occasion, or touches any other garment or its days.
  claim every day: Date { @diary.has(day) == (old @diary).has(day) }
  claim identical(@occasions, old @occasions)
  claim every id: Id { id == gone or @garments.get(id) == (old @garments).get(id) }
  claim every id: Id {
    if id != gone and id != kept {
      @pinned.has(id) == (old @pinned).has(id)
        and every day: Date { @was_worn(id, day) == (old self).was_worn(id, day) }
    }
  }

  if not @can_merge(gone, kept) { return }
  @diary = without_repeats(diary_replacing(@diary, gone, kept))
  if @pinned.swap_remove(gone) { @pinned.add(kept) }
  @garments.retain((id, _) => id != gone)
}

spec fn is_merged_from(after: Wardrobe, before: Wardrobe, gone: Id, kept: Id) -> Bool {
  after.garments.keys() == before.garments.keys().filter(id => id != gone)
    and after.pinned.has(kept) == (before.pinned.has(kept) or before.pinned.has(gone))
    and every day: Date {
      after.was_worn(kept, day) == (before.was_worn(kept, day) or before.was_worn(gone, day))
    }
}

fn diary_replacing(diary: Map<Date, Outfit>, gone: Id, kept: Id) -> Map<Date, Outfit> {
  var replaced = copy diary
  for _, edit outfit in replaced {
    outfit = outfit.map(id => if id == gone { kept } else { id })
  }

  replaced
}

// The same days with the same garments, but with each garment just once in a day.
pub fn without_repeats(diary: Map<Date, Outfit>) -> Map<Date, Outfit> {
  claim every day: Date { result.has(day) == diary.has(day) }
  claim every day, outfit in result { outfit.is_empty() == diary[day].is_empty() }
  claim every day, outfit in result {
    outfit.all_distinct(id => id) and every id: Id { outfit.has(id) == diary[day].has(id) }
  }

  var cleaned = copy diary
  for _, edit outfit in cleaned { outfit = once_each(outfit) }
  cleaned
}

// Whether a day is logged, and its month, its weekday and its occasion are all ticked.
pub spec fn counts(wardrobe: Wardrobe, choice: Choice, day: Date) -> Bool {
  wardrobe.diary.has(day)
    and choice.months.has(day.month)
    and choice.weekdays.has(day.weekday())
    and choice.occasions.has(wardrobe.occasions.get(day))
}

// The same closet, as if its diary held only the days that count. This is what the wind is given.
pub fn Wardrobe.narrowed_to(self, choice: Choice) -> Wardrobe {
  claim every day: Date {
    result.diary.get(day) == if counts(self, choice, day) { @diary.get(day) } else { none }
  }

  claim identical(result.garments, @garments) and identical(result.pinned, @pinned)
  claim keeps_occasions(result, self)

  diary = @diary.filter((day, _) => choice.counts(day, @occasions.get(day)))
  Wardrobe { ..self, occasions: occasions_within(diary, @occasions), diary }
}

// The days that count and have no occasion.
pub fn Wardrobe.unlabeled_days(self, choice: Choice) -> Set<Date> {
  claim every day: Date {
    result.has(day) == (counts(self, choice, day) and not @occasions.has(day))
  }

  Set.of(@diary.keys().filter(day => not @occasions.has(day) and choice.counts(day, none)))
}

pub fn Wardrobe.label(edit self, choice: Choice, occasion: Occasion) {
  claim every day in (old self).unlabeled_days(choice) { @occasions.get(day) == occasion }

  // It never changes an outfit, an occasion that she had set, or a day that doesn't count.
  claim identical(self, Wardrobe { ..old self, occasions: @occasions })
  claim every day, set in old @occasions { @occasions.get(day) == set }
  claim every day: Date {
    counts(old self, choice, day) or @occasions.get(day) == (old @occasions).get(day)
  }

  for day in @unlabeled_days(choice) { @occasions[day] = occasion }
}

pub fn Wardrobe.was_worn(self, id: Id, day: Date) -> Bool {
  @diary.get(day) is some(outfit) and outfit.has(id)
}

pub fn Wardrobe.days_worn(self, id: Id) -> Int { @diary.count((_, outfit) => outfit.has(id)) }

// These garments in the order that the page lists them: by shape, and then as they were added.
pub fn Wardrobe.in_order(self, wanted: Set<Id>) -> List<Id> {
  claim is_permutation(result, @garments.keys().filter(id => wanted.has(id)))

  var ids = @garments.keys().filter(id => wanted.has(id))
  ids.sort_by(id => (Int(@garments[id].shape), id))
  ids
}
