import ./samples { site_of }

// The meters are campus, hall, east, lab, gym and roof, in that order.
const campus = "campus:feeder hall:building:campus east:feeder:campus lab:building:east gym:building:east roof:solar:lab"

// Each word is a meter's measured net, or `-` if it's silent.
fn balance_of(words: Str) -> Balance {
  own = words.words()
    .map(word => word.to_int().map(watt_hours => Figure { watt_hours, source: :measured }))
  Balance(site_of(campus), own)
}

// Returns the nets in the same form, with a `*` on those that were deduced, and then the groups.
fn solved(words: Str) -> Text {
  balance = balance_of(words)
  nets = balance.nets.map(net => {
    figure = net else return "-"
    "{figure.watt_hours}{if figure.source is :deduced { "*" } else { "" }}"
  })

  (nets + balance.groups.map(group => "{group.meters}={group.net}")).join(" ")
}

test "a lone silent branch gets what its siblings leave" {
  expect solved("100 - 70 50 20 -5") == "100 30* 70 50 20 -5"
  expect solved("100 30 70 90 - -5") == "100 30 70 90 -20* -5"
}

test "a silent feeder is the sum of its branches, even if its parent disagrees" {
  expect solved("- 30 70 50 20 -5") == "100* 30 70 50 20 -5"
  expect solved("109 30 - 50 20 -5") == "109 30 70* 50 20 -5"
}

test "one deduction can lead to another" {
  expect solved("100 30 - - 20 -5") == "100 30 70* 50* 20 -5"
  expect solved("100 - - 50 20 -5") == "100 30* 70* 50 20 -5"
  expect solved("- 30 - 50 20 -5") == "100* 30 70* 50 20 -5"
}

test "two silent meters on one feeder get only a combined estimate" {
  expect solved("100 30 70 - - -5") == "100 30 70 - - -5 [3, 4]=70:deduced"
  expect solved("100 30 - - - -5") == "100 30 70* - - -5 [3, 4]=70:deduced"
  expect solved("100 - - - 20 -5") == "100 - - - 20 -5 [1, 2]=100:deduced"
}

test "nothing is deduced without a supply" {
  expect solved("- - 70 50 20 -5") == "- - 70 50 20 -5"
  expect solved("- - - - - -") == "- - - - - -"
}

test "a building and the roof behind it say nothing about each other" {
  expect solved("100 30 70 50 20 -") == "100 30 70 50 20 -"
  expect solved("- 30 - - 20 -5") == "- 30 - - 20 -5"
}
