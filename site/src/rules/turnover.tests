import ./examples { with_days }

fn message_for(taken: List<Id>, returned: List<Id>) -> Text? {
  Turnover { taken, returned }.message(with_days(13, []))
}

test "an empty group is left out" {
  expect message_for([1], []) == "The wind took White tee."
  expect message_for([], [2, 1]) == "Cream tee and White tee came back."
  expect message_for([], []) is none
}

test "each group gives five names, and counts the rest" {
  expect message_for([1, 2, 3, 4, 5], [])
    == "The wind took White tee, Cream tee, Gray tee, Black tee and Navy tee."
  expect message_for([1, 2, 3, 4, 5, 6], [7, 8, 9, 10, 11, 12, 13])
    == "The wind took White tee, Cream tee, Gray tee, Black tee, Navy tee and 1 more.\n\n"
      + "Sky tee, Teal tee, Green tee, Olive tee, Mustard tee and 2 more came back."
}

test "a count of a thousand more has its comma" {
  expect message_for(List.filled(1005, 1), [])?.ends_with(" and 1,000 more.") == true
}
