// What a meter's return must never do to the manager. This says nothing of how a revision works, so
// it would catch a mistake that model.tests shared with the code.
import random
import ./model { random_file }
import ./readings { MeterName, Reading, Registers }
import ./samples { quarter_hours }
import ./sheet { Sheet }
import ./site { Site, SiteFile }
import ./state { State }

const period = 900
const day_periods = 48

// A meter that counts up what flows through it.
data Counter { name: MeterName, registers: Registers = Registers { imported: 0, exported: 0 } }

fn Counter.count(edit self, net: Int) {
  @registers.imported += max(net, 0)
  @registers.exported += max(-net, 0)
}

fn Counter.report(self, edit state: State, time: Int) {
  expect state.record(@name, Reading { time, registers: @registers }) is :saved
}

fn random_net(edit rng: random.Rng) -> Int { rng.below(3_000) - 1_000 }

fn report_all_day(edit rng: random.Rng, edit state: State, name: MeterName, longest_wait: Int) {
  var counter = Counter { name }, time = 0
  loop {
    counter.report(edit state, time)
    if time >= day_periods * period { return }
    time += 1 + rng.below(longest_wait)
    counter.count(random_net(edit rng))
  }
}

// Returns every meter's net, by period.
fn amounts(state: State, campus: Site, first: Size, size: Size) -> List<List<Int?>> {
  page = Sheet(state, campus, quarter_hours(first * period, size))
  List.filled_by(size, index => page.balance(campus, index).nets.map(net => net?.watt_hours))
}

test "a meter that returns with just what was deduced for it changes no amount" (seed: Int) {
  var rng = random.new(seed), state = State()
  campus = Site(SiteFile { meters: random_file(edit rng).meters })
  feeder = rng.choice(campus.all_of_kind(:feeder)) else return
  members = [feeder] + campus.meters[feeder].branches
  silent = members[rng.below(members.size)]
  (first, size) = (rng.below(12), 20 + rng.below(12))

  // The meter may report the head of its first silent period, and the tail of its last.
  (head, tail) = (rng.below(2) * rng.below(period), rng.below(2) * rng.below(period))

  // The others may be silent for up to half as long, and another feeder may never report.
  for id, meter in campus.meters {
    if id == silent or (id != feeder and meter.kind is :feeder and rng.below(4) == 0) { continue }
    longest_wait = if rng.below(2) == 0 { period } else { (size * period - head - tail) / 2 }
    report_all_day(edit rng, edit state, meter.name, longest_wait)
  }

  head_net = if head > 0 { random_net(edit rng) } else { 0 }
  tail_net = if tail > 0 { random_net(edit rng) } else { 0 }
  var counter = Counter { name: campus.meters[silent].name }
  counter.report(edit state, first * period)
  counter.count(head_net)
  counter.report(edit state, first * period + head)

  before = amounts(state, campus, first, size)
  var unreported = before.map(nets => nets[silent] else panic("a lone silent meter is deduced"))
  unreported[0] -= head_net
  unreported[size - 1] -= tail_net
  for net in unreported { counter.count(net) }
  counter.report(edit state, (first + size) * period - tail)
  counter.count(tail_net)
  counter.report(edit state, (first + size) * period)

  expect amounts(state, campus, first, size) == before
}
