import ./helpers { plan_after }

fn shelf_of(names: [Str], moved: Str = "") -> Shelf {
  Shelf {
    recipes: names.map(name => archive.NamedRecipe {
      name,
      recipe: plan_after(if name == moved { "tor>beacon" } else { "" }).recipe(),
    }),
  }
}

test "a failed save, replacement or deletion is named, unless the other tab did the same" {
  (former, ours) = (
    shelf_of(["Kept", "Replaced", "Deleted"]),
    shelf_of(["Kept", "Replaced", "New"], moved: "Replaced"),
  )
  expect lost_arrangements(former, ours, shelf_of(["Replaced", "Deleted", "New"], moved: "New"))
    == "The arrangements were changed in another tab. "
      + "This tab's “Replaced” was never stored, and is lost. "
      + "This tab's “New” was never stored, and is lost. “Deleted” wasn't deleted."
  expect lost_arrangements(former, ours, shelf_of(["Replaced", "New", "Theirs"], moved: "Replaced"))
    is none
}
