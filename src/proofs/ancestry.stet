part of ancestry

spec fn Ancestry.is_common(self, lot: u32, at_least: Int) -> Bool {
  @history.ingredients.holds(lot) and @led_to(@history.name_of(lot)).size >= at_least
}

proof fn failures_by_name(found: Ancestry, lot: u32) {
  spec name = found.history.name_of(lot)
  spec backward = found.history.inputs.links()

  require lot < found.history.lots.all().size

  claim every at, failure in found.failures {
    found.history.diary.leads(name, failure) == leads(backward, found.starts[at], lot)
  } by {
    leads_by_name(found.history, lot, failure)
    leads_back(backward, found.history.outputs.links(), found.starts[at], lot)
  }

  claim found.lots.holds(lot) == not found.led_to(name).is_empty()
}

proof fn ingredients_by_name(
  found: Ancestry,
  at_least: Int,
  lots: [u32],
  ingredients: [Ingredient],
) {
  require every lot: u32 { lots.has(lot) == found.is_common(lot, at_least) }
  require ingredients.size == lots.size
  require every at, lot in lots {
    found.history.lots.all().get(lot) == ingredients[at].lot.bytes
  }

  claim every name: Str {
    (any ingredient in ingredients { ingredient.lot == name })
      == (found.history.is_ingredient(name) and found.led_to(name).size >= at_least)
  } by {
    lot = number_in(found.history.lots.all(), name)
    if lot >= 0 {
      prove lots.has(u32(lot)) == any ingredient in ingredients { ingredient.lot == name }
    }
  }
}
