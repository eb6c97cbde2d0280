import lottrace { Ancestry, Gap, Grade, History, Ingredient, UnknownLots }
import ./shorthand { received, run }

fn three_batches() -> History {
  var records = received("dye starch drug unused")
  records.split("drug", ["left", "right"])
  records.mix(["left", "right", "dye", "mystery"], "a")
  records.mix(["left", "starch", "mystery"], "b")
  records.mix(["right", "starch", "stray"], "c")
  records.mix(["elsewhere"], "passed")
  History.of(records)
}

fn summary(ingredients: [Ingredient]) -> Text {
  ingredients.map(each => "{each.lot} in {each.failures.join(" ")}").join(", ")
}

test "the ingredients that are in the most failures come first" {
  history = three_batches()
  ancestry = Ancestry.of(history, ["a", "b", "c"])
  expect summary(ancestry.common_ingredients()) == "drug in a b c, starch in b c, mystery in a b"
  expect summary(ancestry.common_ingredients(at_least: 3)) == "drug in a b c"
}

test "a failure counts once, however often it's given or reached" {
  history = three_batches()
  expect Ancestry.of(history, ["a", "a"]).common_ingredients().is_empty()
}

test "a gap behind even one failure is reported" {
  history = three_batches()
  expect Ancestry.of(history, ["c"]).gaps() == [Gap { lot: "stray", reason: :no_record }]
}

test "a failure that no record mentions is refused" {
  history = three_batches()
  expect Ancestry.of(history, ["a", "z"]) fails UnknownLots { names: ["z"] }
}

test "an ingredient can be a failure itself, and at least 0 lists those that are in none" {
  var records = received("I J U")
  records.mix(["I", "J"], "F")
  history = History.of(records)
  ancestry = Ancestry.of(history, ["F", "I"], down_to: each(Grade.all))
  expect summary(ancestry.common_ingredients(at_least: 0)) == "I in F I, J in F, U in "
  expect summary(ancestry.common_ingredients(at_least: 2)) == "I in F I"
}

fn shared_machines() -> History {
  var records = received("I J K L")
  records.mix(["I", "J"], "F")
  records.mix(["I", "K"], "G")
  records.mix(["L"], "H")
  run(edit records, "mixer", [("W", 0, 5), ("F", 10, 15), ("G", 20, 30)])
  run(edit records, "dryer", [("H", 40, 50), ("F", 60, 70)])
  History.of(records)
}

test "every chain counts for a caller who makes no choice" {
  history = shared_machines()
  ancestry = Ancestry.of(history, ["F", "G"])
  expect summary(ancestry.common_ingredients(1)) == "I in F G, J in F G, L in F G, W in F G, K in G"
  expect ancestry.gaps() == [Gap { lot: "W", reason: :no_record }]
}

test "a caller can leave out the chains that are out of order" {
  history = shared_machines()
  ancestry = Ancestry.of(history, ["F", "G"], down_to: :carryover)
  expect summary(ancestry.common_ingredients(1)) == "I in F G, J in F G, W in F G, K in G, L in F"
  expect ancestry.gaps() == [Gap { lot: "W", reason: :no_record }]
}

test "a caller can count material only" {
  history = shared_machines()
  ancestry = Ancestry.of(history, ["F", "G"], down_to: :material)
  expect summary(ancestry.common_ingredients(1)) == "I in F G, J in F, K in G"
  expect summary(ancestry.common_ingredients(2)) == "I in F G"
  expect ancestry.gaps().is_empty()
}
