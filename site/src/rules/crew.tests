fn vegetarians(of_whom: List<Subgroup>) -> List<Text> {
  group = Group { id: 1, name: "Vegetarians", count: 12, needs: [:vegetarian], of_whom }
  group.parties().map(party => "{party.count} {diets.describe(party.needs)}")
}

test "those with more needs are counted within their group, and keep its needs" {
  expect vegetarians([Subgroup { count: 2, also: [:gluten_free] }])
    == ["10 vegetarian", "2 vegetarian, gluten-free"]
}

test "a group that's all subgroups leaves no empty party" {
  expect vegetarians([
    Subgroup { count: 5, also: [:halal] },
    Subgroup { count: 7, also: [:kosher] },
  ]) == ["5 vegetarian, halal", "7 vegetarian, kosher"]
}

test "a need that's ticked for the group and again on a line counts once" {
  expect vegetarians([Subgroup { count: 2, also: [:vegetarian, :halal] }])
    == ["10 vegetarian", "2 vegetarian, halal"]
}
