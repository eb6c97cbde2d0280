import lottrace { Ancestry, Gap, History, Ingredient, Records, UnknownLots }

fn three_batches() -> History {
  var records = Records.new()
  for lot in ["dye", "starch", "drug", "unused"] { records.receive(lot) }
  records.split("drug", ["left", "right"])
  records.mix(["left", "right", "dye", "mystery"], "a")
  records.mix(["left", "starch", "mystery"], "b")
  records.mix(["right", "starch", "stray"], "c")
  records.mix(["elsewhere"], "passed")
  History.of(records)
}

fn summary(ingredients: [Ingredient]) -> Text {
  ingredients.map(each => "{each.lot} in {each.failures.join(" ")}").join(", ")
}

test "the ingredients that are in the most failures come first" {
  history = three_batches()
  ancestry = Ancestry.of(history, ["a", "b", "c"])
  expect summary(ancestry.common_ingredients()) == "drug in a b c, starch in b c, mystery in a b"
  expect summary(ancestry.common_ingredients(at_least: 3)) == "drug in a b c"
}

test "a failure counts once, however often it's given or reached" {
  history = three_batches()
  expect Ancestry.of(history, ["a", "a"]).common_ingredients().is_empty()
}

test "a gap behind even one failure is reported" {
  history = three_batches()
  expect Ancestry.of(history, ["c"]).gaps() == [Gap { lot: "stray", reason: :no_record }]
}

test "a failure that no record mentions is refused" {
  history = three_batches()
  expect Ancestry.of(history, ["a", "z"]) fails UnknownLots { names: ["z"] }
}
