import ./samples { site_of }

// The meters are campus, hall, east, lab, gym and roof, in that order.
const campus = "campus:feeder hall:building:campus east:feeder:campus lab:building:east gym:building:east roof:solar:lab"

// Each word is a meter's measured net, or `-` if it's silent.
fn balance_of(words: Str) -> Balance {
  own = words.words()
    .map(word => word.to_int().map(watt_hours => Figure { watt_hours, source: :measured }))
  Balance(site_of(campus), own, own.map(_ => false), own.map(_ => 0))
}

// Returns the nets in the same form, with a `*` on those that were deduced, and then the groups.
fn solved(words: Str) -> Text {
  balance = balance_of(words)
  nets = balance.nets.map(net => {
    figure = net else return "-"
    "{figure.watt_hours}{if figure.source is :deduced { "*" } else { "" }}"
  })

  (nets + balance.groups.map(group => "{group.meters}={group.net}")).join(" ")
}

test "a lone silent branch gets what its siblings leave" {
  expect solved("100 - 70 50 20 -5") == "100 30* 70 50 20 -5"
  expect solved("100 30 70 90 - -5") == "100 30 70 90 -20* -5"
}

test "a silent feeder is the sum of its branches, even if its parent disagrees" {
  expect solved("- 30 70 50 20 -5") == "100* 30 70 50 20 -5"
  expect solved("109 30 - 50 20 -5") == "109 30 70* 50 20 -5"
}

test "one deduction can lead to another" {
  expect solved("100 30 - - 20 -5") == "100 30 70* 50* 20 -5"
  expect solved("100 - - 50 20 -5") == "100 30* 70* 50 20 -5"
  expect solved("- 30 - 50 20 -5") == "100* 30 70* 50 20 -5"
}

test "two silent meters on one feeder get only a combined estimate" {
  expect solved("100 30 70 - - -5") == "100 30 70 - - -5 [3, 4]=70:deduced"
  expect solved("100 30 - - - -5") == "100 30 70* - - -5 [3, 4]=70:deduced"
  expect solved("100 - - - 20 -5") == "100 - - - 20 -5 [1, 2]=100:deduced"
}

test "nothing is deduced without a supply" {
  expect solved("- - 70 50 20 -5") == "- - 70 50 20 -5"
  expect solved("- - - - - -") == "- - - - - -"
}

test "a building and the roof behind it say nothing about each other" {
  expect solved("100 30 70 50 20 -") == "100 30 70 50 20 -"
  expect solved("- 30 - - 20 -5") == "- 30 - - 20 -5"
}

// ## Against a model

const model_site = "top:feeder a:building:top mid:feeder:top b:building:mid low:feeder:mid c:battery:low d:solar:low e:solar:b"

// Powers of two for the ends of the tree, so that no two sums of them are alike.
const true_nets: List<Int> = [15, 1, 14, 2, 12, 4, 8, -16]

fn all_feeders_balance(nets: [Int]) -> Bool {
  nets[0] == nets[1] + nets[2] and nets[2] == nets[3] + nets[4] and nets[4] == nets[5] + nets[6]
}

// A silent meter is uncertain if the silent ones could have read otherwise, with every feeder still
// in balance. This tries them all one watt-hour up and down.
fn uncertain_meters(silent: [Int]) -> Set<Int> {
  var uncertain = Set<Int>()
  for choice in 0..Int(3).pow(silent.size) {
    var nets = copy true_nets
    for place, id in silent { nets[id] += choice / Int(3).pow(place) % 3 - 1 }
    if all_feeders_balance(nets) {
      uncertain.extend(silent.filter(id => nets[id] != true_nets[id]))
    }
  }

  uncertain
}

test "whichever meters are silent, just those that the others determine are deduced, and rightly" {
  site = site_of(model_site)
  for mask in 0..256 {
    silent = List.filled_by(8, id => id).filter(id => ((mask >> id) & 1) == 1)
    own = List.filled_by(8, id => {
      if silent.has(id) {
        none
      } else {
        some(Figure { watt_hours: true_nets[id], source: :measured })
      }
    })

    balance = Balance(site, own, List.filled(8, false), List.filled(8, 0))
    uncertain = uncertain_meters(silent)
    for id, net in balance.nets {
      expect net?.watt_hours == if uncertain.has(id) { none } else { some(true_nets[id]) }
    }

    for group in balance.groups {
      expect group.net.watt_hours == group.meters.sum(id => true_nets[id])
      expect group.meters.all(id => uncertain.has(id))
    }

    // A feeder that's checked has to notice if its own meter reads high.
    for feeder in site.all_of_kind(:feeder) {
      var high = copy own
      if edit high[feeder] is some(net) { net.watt_hours += 1_000 }
      expect Balance(site, high, balance.absent, balance.loads).loss(site, feeder)?.watt_hours
        == balance.loss(site, feeder).map(_ => 1_000)
    }
  }
}
