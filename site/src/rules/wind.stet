// The order in which the wind takes garments. Each gust takes one.
import ./wardrobe { Id, Outfit, Wardrobe }

// How many of these days' outfits are still whole once the garments in `gone` have blown away.
pub spec fn days_covered(outfits: [Outfit], gone: [Id]) -> Int {
  outfits.count(outfit => every id in outfit { not gone.has(id) })
}

// How many of those days would be lost if this garment went next.
pub spec fn days_lost(outfits: [Outfit], gone: [Id], id: Id) -> Int {
  days_covered(outfits, gone) - days_covered(outfits, gone + [id])
}

pub spec fn can_blow_away(wardrobe: Wardrobe, id: Id) -> Bool {
  wardrobe.garments.has(id) and not wardrobe.pinned.has(id)
}

// Whether this gust loses no more days than it would by taking any other garment that's left.
spec fn loses_fewest(wardrobe: Wardrobe, gone: [Id], taken: Id) -> Bool {
  outfits = wardrobe.diary.values()
  every other: Id {
    if can_blow_away(wardrobe, other) and not gone.has(other) {
      days_lost(outfits, gone, taken) <= days_lost(outfits, gone, other)
    }
  }
}

spec fn times_worn(wardrobe: Wardrobe, id: Id) -> Int {
  wardrobe.diary.values().count(outfit => outfit.has(id))
}

// Whether every other garment that would lose just as few days was worn more, or else was worn as
// often and added later. Ids rise in the order that garments are added.
spec fn settles_ties(wardrobe: Wardrobe, gone: [Id], taken: Id) -> Bool {
  outfits = wardrobe.diary.values()
  every other: Id {
    if can_blow_away(wardrobe, other)
        and not gone.has(other)
        and days_lost(outfits, gone, other) == days_lost(outfits, gone, taken) {
      times_worn(wardrobe, taken) < times_worn(wardrobe, other)
        or (times_worn(wardrobe, taken) == times_worn(wardrobe, other) and taken <= other)
    }
  }
}

// A garment that the wind can still take, with the outfit of each day that it was worn.
data Loose { id: Id, outfits: List<Outfit> }

// The claims leave just one possible order.
pub fn blow_order(wardrobe: Wardrobe) -> List<Id> {
  // Every garment goes in the end, just once, unless it's pinned.
  claim every id: Id { result.has(id) == can_blow_away(wardrobe, id) }
  claim every gust in 0..result.size { not result[..gust].has(result[gust]) }
  claim every gust in 0..result.size { loses_fewest(wardrobe, result[..gust], result[gust]) }
  claim every gust in 0..result.size { settles_ties(wardrobe, result[..gust], result[gust]) }

  var loose = loose_garments(wardrobe), order = List<Id>(), gone = Set<Id>()
  loop {
    invariant every id in order { can_blow_away(wardrobe, id) }
    invariant are_loose(wardrobe, order, loose)

    id = cheapest(loose, gone) else return order

    // What `cheapest` counted for each garment is just what the whole diary would lose.
    prove every garment in loose {
      count_covered(garment.outfits, gone) == days_lost(wardrobe.diary.values(), order, garment.id)
    } by {
      only_its_own_days_are_lost(wardrobe.diary.values(), order, gone, garment.id)
    }

    prove loses_fewest(wardrobe, order, id)

    // And what it breaks a tie by is how often the garment was worn.
    prove every garment in loose { garment.outfits.size == times_worn(wardrobe, garment.id) }

    order.push(id)
    gone.add(id)
    loose.retain(garment => garment.id != id)
  }
}

// `loose` has every garment that the wind can still take, and no others, each with its own days.
spec fn are_loose(wardrobe: Wardrobe, gone: [Id], loose: [Loose]) -> Bool {
  (every garment in loose {
    can_blow_away(wardrobe, garment.id)
      and not gone.has(garment.id)
      and identical(
        garment.outfits,
        wardrobe.diary.values().filter(outfit => outfit.has(garment.id)),
      )
  })
    and every id, _ in wardrobe.garments {
      wardrobe.pinned.has(id) or gone.has(id) or any garment in loose { garment.id == id }
    }
}

fn loose_garments(wardrobe: Wardrobe) -> List<Loose> {
  claim are_loose(wardrobe, [], result)

  outfits = wardrobe.diary.values()
  unpinned = wardrobe.garments.keys().filter(id => not wardrobe.pinned.has(id))
  unpinned.map(id => Loose { id, outfits: outfits.filter(outfit => outfit.has(id)) })
}

fn cheapest(loose: [Loose], gone: Set<Id>) -> Id? {
  loose.min_by(
    garment => (count_covered(garment.outfits, gone), garment.outfits.size, garment.id)
  )?.id
}

fn count_covered(outfits: [Outfit], gone: Set<Id>) -> Int {
  outfits.count(outfit => outfit.all(id => not gone.has(id)))
}

// This is why the code needn't count the whole diary again for each garment that might go.
proof fn only_its_own_days_are_lost(outfits: [Outfit], order: [Id], gone: Set<Id>, id: Id) {
  require every other: Id { gone.has(other) == order.has(other) }
  claim days_lost(outfits, order, id)
    == count_covered(outfits.filter(outfit => outfit.has(id)), gone)

  if outfits.size > 0 {
    only_its_own_days_are_lost(outfits[..outfits.size - 1], order, gone, id)
  }
}

// The two may have logged their days in different orders, and for different occasions.
pub spec fn are_alike_to_the_wind(a: Wardrobe, b: Wardrobe) -> Bool {
  a.garments == b.garments and a.pinned == b.pinned and a.diary == b.diary
}

pub proof fn alike_closets_have_one_order(a: Wardrobe, b: Wardrobe) {
  require are_alike_to_the_wind(a, b)
  claim blow_order(a) == blow_order(b)

  first_gusts_agree(a, b, blow_order(a).size)
  first_gusts_agree(b, a, blow_order(b).size)
}

proof fn first_gusts_agree(a: Wardrobe, b: Wardrobe, gusts: Size) {
  require are_alike_to_the_wind(a, b) and gusts <= blow_order(a).size
  claim gusts <= blow_order(b).size and blow_order(a)[..gusts] == blow_order(b)[..gusts]

  if gusts > 0 {
    (last, order, other_order) = (gusts - 1, blow_order(a), blow_order(b))
    first_gusts_agree(a, b, last)

    // The garment that this gust takes from one closet is still there to take from the other.
    prove order.has(order[last])
    prove other_order.has(order[last]) and not other_order[..last].has(order[last])
    next_gust_agrees(a, b, order[..last], order[last], other_order[last])
  }
}

proof fn next_gust_agrees(a: Wardrobe, b: Wardrobe, gone: [Id], from_a: Id, from_b: Id) {
  require are_alike_to_the_wind(a, b)
  require can_blow_away(a, from_a) and not gone.has(from_a)
  require can_blow_away(b, from_b) and not gone.has(from_b)
  require loses_fewest(a, gone, from_a) and settles_ties(a, gone, from_a)
  require loses_fewest(b, gone, from_b) and settles_ties(b, gone, from_b)
  claim from_a == from_b

  counts_agree(a, b, gone, from_a)
  counts_agree(a, b, gone, from_b)
}

proof fn counts_agree(a: Wardrobe, b: Wardrobe, gone: [Id], id: Id) {
  require a.diary == b.diary
  claim days_lost(a.diary.values(), gone, id) == days_lost(b.diary.values(), gone, id)
  claim times_worn(a, id) == times_worn(b, id)

  permutation_of_equal_maps(a.diary, b.diary)
}

pub proof fn days_covered_agree(a: Wardrobe, b: Wardrobe, gone_from_a: [Id], gone_from_b: [Id]) {
  require a.diary == b.diary and gone_from_a == gone_from_b
  claim days_covered(a.diary.values(), gone_from_a) == days_covered(b.diary.values(), gone_from_b)

  permutation_of_equal_maps(a.diary, b.diary)
}
