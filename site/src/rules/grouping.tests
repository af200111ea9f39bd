import ./helpers { days_of }

test "every way to group seven days is listed once" {
  // That's the seventh Bell number.
  expect all.size == 877 and Set.of(all.map(grouping => grouping.groups)).size == 877
}

test "a timer allows only its own kind of groups" {
  // Days in a row are cut or not at each of the six midnights.
  expect all.count(grouping => Blocks.days_in_a_row.allows(grouping)) == 64

  blocks = all.filter(grouping => Blocks.five_and_two.allows(grouping))
  expect blocks.map(grouping => grouping.groups.map(days => label(days)).join(" / "))
    == ["Every day", "Mon–Fri / Sat, Sun"]
}

expect label([:monday, :tuesday, :wednesday, :saturday]) == "Mon–Wed, Sat"
expect label([:monday, :thursday, :friday, :sunday]) == "Mon, Thu, Fri, Sun"

test "every group's label reads back as its days" {
  for grouping in all {
    for days in grouping.groups { expect days_of(label(days)) == days }
  }
}
