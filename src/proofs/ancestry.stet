part of ancestry

spec fn Ancestry.is_common(self, lot: u32, at_least: Int) -> Bool {
  @history.ingredients.holds(lot) and @led_to(@history.name_of(lot)).size >= at_least
}

spec fn Ancestry.has_failure(self, lot: u32) -> Bool {
  not @led_to(@history.name_of(lot)).is_empty()
}

// Whether each lot's mask has the bits of exactly the failures that count for it.
spec fn are_counted(
  history: History,
  lots: Placed,
  starts: [u32],
  down_to: Grade,
  masks: Masks,
) -> Bool {
  opaque

  every place: u32, bit: Int {
    if place < lots.count {
      is_set(masks.mask_at(place), bit)
        == (0 <= bit < starts.size
          and counts_for(
            history.diary,
            history.name_of(lots.bits.member(place)),
            history.name_of(starts[bit]),
            down_to,
          ))
    }
  }
}

spec fn goes_back(history: History, reach: Reach) -> Bool {
  reach.links == history.inputs.links()
    and every start in reach.start_lots { start < history.lots.all().size }
}

proof fn leads_back_by_name(history: History, lot: Int, failure: Int) {
  require 0 <= lot < history.lots.all().size, 0 <= failure < history.lots.all().size

  spec (forward, backward) = (history.outputs.links(), history.inputs.links())
  claim history.diary.leads(history.name_of(lot), history.name_of(failure))
    == leads(backward, failure, lot)

  leads_by_name(history, lot, history.name_of(failure))
  leads_back(backward, forward, failure, lot)
}

proof fn all_are_counted(history: History, reach: Reach, masks: Masks) {
  require goes_back(history, reach), masks.are_for(reach.lots, reach.links, reach.start_lots)
  claim are_counted(history, reach.lots, reach.start_lots, :out_of_order, masks)

  reach_has_no_detours(history, reach.lots, reach.links, reach.start_lots)
  prove every lot: Int {
    every start in reach.start_lots {
      if reach.lots.holds(lot) {
        history.diary.leads(history.name_of(lot), history.name_of(start))
          == leads(reach.links, start, lot)
      }
    }
  } by {
    leads_back_by_name(history, lot, start)
  }
}

proof fn failures_by_name(found: Ancestry, lot: u32) {
  spec (diary, name) = (found.history.diary, found.history.name_of(lot))

  require lot < found.history.lots.all().size

  claim every at, failure in found.failures {
    if counts_for(diary, name, failure, found.down_to) { found.lots.holds(lot) }
  } by {
    exposed_is_led_to(diary, name, failure, before_all)
    leads_back_by_name(found.history, lot, found.starts[at])
  }

  claim not found.lots.holds(lot) or every bit: Int {
    is_set(found.masks.mask_at(u32(found.lots.place(lot))), bit)
      == (0 <= bit < found.failures.size
        and counts_for(diary, name, found.failures[bit], found.down_to))
  }
}

proof fn ingredients_by_name(
  found: Ancestry,
  at_least: Int,
  lots: [u32],
  ingredients: [Ingredient],
) {
  require every lot: u32 { lots.has(lot) == found.is_common(lot, at_least) }
  require ingredients.size == lots.size
  require every at, lot in lots {
    found.history.lots.all().get(lot) == ingredients[at].lot.bytes
  }

  claim every name: Str {
    (any ingredient in ingredients { ingredient.lot == name })
      == (found.history.is_ingredient(name) and found.led_to(name).size >= at_least)
  } by {
    lot = number_in(found.history.lots.all(), name)
    if lot >= 0 {
      prove lots.has(u32(lot)) == any ingredient in ingredients { ingredient.lot == name }
    }
  }
}
