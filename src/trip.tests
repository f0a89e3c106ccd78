import ./examples { saved_trip }

test "a trip takes 30 friends and no more" {
  var trip = saved_trip("ann")
  for number in 1..=30 { trip.add_friend("friend {number}", "") }
  expect trip.add_friend("one more", "") fails e and e.message.contains("already has 30 friends")
}
