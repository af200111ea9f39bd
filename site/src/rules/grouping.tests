import ./helpers { days_of }

expect label([:monday, :tuesday, :wednesday, :saturday]) == "Mon–Wed, Sat"
expect label([:monday, :thursday, :friday, :sunday]) == "Mon, Thu, Fri, Sun"

test "every group's label reads back as its days" {
  for days in Blocks.any_days.groups() { expect days_of(label(list_days(days))) == list_days(days) }
}

test "a timer can make only its own kind of groups" {
  // A run of days has any first day, and any last day that isn't before it.
  expect Set.of(Blocks.any_days.groups()).size == 127 and Blocks.days_in_a_row.groups().size == 28
  expect Blocks.five_and_two.groups().map(days => label(list_days(days)))
    == ["Every day", "Sat, Sun", "Mon–Fri"]
}

test "the next group has the first day that's left, and none that's done" {
  expect Blocks.any_days.next_groups(0b1001011).map(days => label(list_days(days)))
    == ["Wed, Fri, Sat", "Wed, Sat", "Wed, Fri", "Wed"]
}

expect days_after(0b1000010) == 0b0000101 and days_before(0b0000101) == 0b1000010
