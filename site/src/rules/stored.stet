// A wardrobe as it's saved. That may have been edited by hand, so it can hold what the editors
// never make. Whatever can be put right without losing anything is mended here, and isn't refused.
import json { Json }
import time { Date }
import ./garment { Garment }
import ./occasion { Occasion }
import ./wardrobe { Id, Outfit, have_own_names, occasions_within, without_repeats }

// No visit adds a billion garments, so a wardrobe that's read with this `next_id` won't run out.
pub const highest_next_id = Int.max_value() - 1_000_000_000

pub data Stored {
  garments: Map<Id, Garment>,
  pinned: Set<Id>,
  diary: Map<Date, Outfit>,
  occasions: Map<Date, Occasion> = Map(),
  next_id: Id,
}

pub Stored is Json { omits_defaults = true }

// One that isn't sound has been damaged, and there's no telling what it was meant to say.
pub fn Stored.is_sound(self) -> Bool {
  @diary.all((_, outfit) => not outfit.is_empty() and outfit.all(id => @garments.has(id)))
    and @pinned.all(id => @garments.has(id))
    and @garments.all((id, _) => id < @next_id)
}

pub fn Stored.mended(self) -> Stored {
  proved require @is_sound()

  claim result.is_ready() and result.next_id <= highest_next_id
  claim if @next_id <= highest_next_id {
    is_mended_from(result, self)
  } else {
    is_mended_from(result, @renumbered())
  }

  // Ids are kept if they can be, since another tab may have an editor open on one.
  if @next_id <= highest_next_id { @tidied() } else { @renumbered().tidied() }
}

// It keeps every rule of a Wardrobe, and so can be made into one.
spec fn Stored.is_ready(self) -> Bool {
  @is_sound()
    and have_own_names(@garments)
    and (every _, outfit in @diary { outfit.all_distinct(id => id) })
    and every day, _ in @occasions { @diary.has(day) }
}

// The mended one has the stored garments, pins, days and those days' occasions, and no others.
spec fn is_mended_from(mended: Stored, stored: Stored) -> Bool {
  (every id: Id { mended.garments.has(id) == stored.garments.has(id) })
    and (every id, garment in mended.garments { is_renamed_at_most(stored.garments, id, garment) })
    and mended.pinned == stored.pinned
    and mended.next_id == stored.next_id
    and (every day: Date {
      mended.occasions.get(day)
        == if stored.diary.has(day) { stored.occasions.get(day) } else { none }
    })
    and every day: Date {
      every id: Id {
        (mended.diary.get(day) is some(kept) and kept.has(id))
          == (stored.diary.get(day) is some(outfit) and outfit.has(id))
      }
    }
}

// Mends all but the ids.
fn Stored.tidied(self) -> Stored {
  proved require @is_sound()

  claim result.is_ready() and is_mended_from(result, self)

  Stored {
    garments: with_own_names(@garments),
    pinned: @pinned,
    diary: without_repeats(@diary),
    occasions: occasions_within(@diary, @occasions),
    next_id: @next_id,
  }
}

// The same wardrobe, with its garments numbered from 1 in the order that they were added.
fn Stored.renumbered(self) -> Stored {
  proved require @is_sound()

  claim result.is_sound() and result.next_id <= highest_next_id
  claim result.garments.size == @garments.size
  claim every id, garment in @garments { result.garments.get(@rank(id)) == garment }
  claim every id, _ in @garments { result.pinned.has(@rank(id)) == @pinned.has(id) }
  claim every day: Date { result.diary.has(day) == @diary.has(day) }
  claim every day, outfit in @diary { result.diary[day] == outfit.map(id => @rank(id)) }
  claim identical(result.occasions, @occasions)

  // No two garments get one id, so none is lost.
  prove every first, _ in @garments {
    every second, _ in @garments { first == second or @rank(first) != @rank(second) }
  } by {
    ranks_keep_their_order(self, first, second)
    ranks_keep_their_order(self, second, first)
  }

  garments = Map.of_pairs(@garments.map((id, garment) => (@rank(id), garment)))
  pinned = Set.of(@pinned.map(id => @rank(id)))
  diary = @renumbered_diary()

  // These are the parts of `is_sound`.
  prove every id, _ in @garments { garments.has(@rank(id)) }
  prove every id, _ in garments { id <= @garments.size }
  prove every id in pinned { garments.has(id) }
  prove every _, outfit in diary { not outfit.is_empty() }
  prove every _, outfit in diary {
    every id in outfit { garments.has(id) }
  }

  Stored { garments, pinned, diary, occasions: @occasions, next_id: @garments.size + 1 }
}

fn Stored.renumbered_diary(self) -> Map<Date, Outfit> {
  claim every day: Date { result.has(day) == @diary.has(day) }
  claim every day, outfit in result { outfit == @diary[day].map(id => @rank(id)) }

  var diary = Map<Date, Outfit>()
  for day, outfit in @diary {
    invariant every any_day: Date {
      diary.has(any_day) == (@diary.has(any_day) and not _rest.has(any_day))
    }

    invariant every done, ranks in diary { ranks == @diary[done].map(id => @rank(id)) }

    diary[day] = outfit.map(id => @rank(id))
  }

  diary
}

fn Stored.rank(self, id: Id) -> Id { @garments.keys().count(other => other <= id) }

// So the wind settles ties as it did.
pub proof fn ranks_keep_their_order(stored: Stored, first: Id, second: Id) {
  claim if first < second and stored.garments.has(second) {
    stored.rank(first) < stored.rank(second)
  }
}

// The first garment of each name keeps it, and the others are numbered, as in "Red tee 2".
fn with_own_names(garments: Map<Id, Garment>) -> Map<Id, Garment> {
  claim have_own_names(result)
  claim every id: Id { result.has(id) == garments.has(id) }
  claim every id, garment in result { is_renamed_at_most(garments, id, garment) }

  saved_names = Set.of(garments.map((_, garment) => garment.name_key()))
  var owners = Map<Text, Id>(), mended = Map<Id, Garment>()
  for id, garment in garments {
    invariant every any_id: Id {
      mended.has(any_id) == (garments.has(any_id) and not _rest.has(any_id))
    }

    invariant every done, named in mended { owners.get(named.name_key()) == done }
    invariant every done, named in mended { is_renamed_at_most(garments, done, named) }
    invariant every name, owner in owners {
      mended.has(owner) and (not saved_names.has(name) or garments[owner].name_key() == name)
    }

    // If the name has an owner, that's another garment that was saved with it.
    prove saved_names.has(garment.name_key())
    prove if owners.get(garment.name_key()) is some(owner) {
      owner != id and garments.get(owner) is some(first) and first.is_named_like(garment)
    }

    named = if owners.has(garment.name_key()) {
      numbered(garment, owners, saved_names)
    } else {
      garment
    }

    prove is_renamed_at_most(garments, id, named)
    owners[named.name_key()] = id
    mended[id] = named
  }

  mended
}

// The garment looks as it did, and has its old name too unless another shared that.
spec fn is_renamed_at_most(saved: Map<Id, Garment>, id: Id, garment: Garment) -> Bool {
  saved.get(id) is some(was)
    and looks_like(garment, was)
    and (garment == was
      or any other_id, other in saved { other_id != id and other.is_named_like(was) })
}

spec fn looks_like(a: Garment, b: Garment) -> Bool {
  a.shape == b.shape and a.color == b.color and a.pattern == b.pattern
}

fn numbered(garment: Garment, owners: Map<Text, Id>, saved_names: Set<Text>) -> Garment {
  claim looks_like(result, garment)
  claim not owners.has(result.name_key()) and not saved_names.has(result.name_key())

  var number = 2
  loop {
    renamed = Garment { ..garment, nickname: "{garment.title()} {number}" }
    if not owners.has(renamed.name_key()) and not saved_names.has(renamed.name_key()) {
      return renamed
    }

    number += 1
  }
}
