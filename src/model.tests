// Plays a season of random requests, and judges every reply by a model that's written from the
// spec. The model sees only the protocol's text, and shares no code with the server.
import random
import time
import ./helpers { field, printer, Spool, student, subject }
import ./parts { Name }

// Each printer's plate and warm-up.
table Machine | width: Int | depth: Int | margin: Int | gap: Int | warm_up: Int {
  prusa       | 100        | 80         | 4           | 2        | 5
  ender       | 100        | 80         | 4           | 2        | 5
  voron       | 92         | 60         | 0           | 0        | 0
}

const assemblies: List<Text> = ["arm", "arm-2", "lift"]
const students: List<Name> = ["ann", "bo"]
const materials: List<Text> = ["pla", "pla", "petg"]

data Order {
  design: Int,
  width: Int,
  depth: Int,
  material: Text,
  minutes: Int,
  ordered: Int,
  good: Int = 0,
}

data Placed { part: Text, design: Int, state: Text = "printing" }
data Load { bed: Int, finish: Moment, pieces: List<Placed> }
data Area { x: Int, y: Int, width: Int, depth: Int }

type Model {
  rng: random.Rng,
  orders: Map<Text, Order> = Map(),
  loads: Map<Machine, Load> = Map(),   // Each printer's latest bed.
  loaded: Map<Machine, Text> = Map(),  // The material in each printer's latest call.
  visits: List<(Moment, Name)> = [],
  dues: Map<Text, Moment> = Map(),
  designs: Set<Int> = Set(),
  beds: List<Int> = [],
}

fn number(text: Str) -> Int { text.to_int() else panic("{text} isn't a number") }

fn pair(text: Str, separator: Str) -> (Int, Int) {
  (first, second) = text.cut_text(separator)
  (number(first), number(second else ""))
}

// The protocol's times have no fraction of a second, though the clock does.
fn whole_second(moment: Moment) -> Moment { moment - 1ms * (moment.ms() % 1_000) }

fn assembly_of(part: Str) -> Text { part.cut('/').0 }

fn Machine.has_room(self, order: Order) -> Bool {
  max(order.width, order.depth) <= @width - 2 * @margin
    and min(order.width, order.depth) <= @depth - 2 * @margin
}

fn Machine.call(self, edit spool: Spool, material: Str) -> Text {
  plate = "{@width}x{@depth} {@margin} {@gap}"
  spool.send_as(printer(@name), "CALL {plate} {@warm_up}m {material}")
}

fn Load.is_occupied(self) -> Bool { @pieces.any(piece => piece.state == "printing") }

fn Model.pick<T: Copy>(edit self, choices: [T]) -> T { choices[@rng.below(choices.size)] }

fn Model.pick_part(edit self) -> Text { "{@pick(assemblies)}/{@pick(["a", "b"])}" }

fn Model.order(self, part: Str) -> Order { @orders.get(part) else panic("{part} wasn't ordered") }

fn Model.due(self, part: Str) -> Moment? { @dues.get(assembly_of(part)) }

fn Model.printing(self, part: Str) -> Int {
  design = @order(part).design
  var count = 0
  for _, load in @loads {
    count += load.pieces.count(piece => piece.design == design and piece.state == "printing")
  }

  count
}

fn Model.waiting(self, part: Str) -> Int {
  @order(part).ordered - @order(part).good - @printing(part)
}

fn Model.parts_of(self, assembly: Str) -> List<Text> {
  @orders.keys().filter(part => assembly_of(part) == assembly).sorted()
}

fn Model.waiting_in(self, assembly: Str) -> Int { @parts_of(assembly).sum(part => @waiting(part)) }

fn Model.visits_after(self, now: Moment) -> List<Moment> {
  @visits.map(visit => visit.0).filter(at => at > now).sorted()
}

// ## Steps

// Submits the part, or revises it if it exists.
fn Model.design(edit self, edit spool: Spool, part: Str) {
  (width, depth, minutes) = (1 + @rng.below(75), 1 + @rng.below(95), 1 + @rng.below(60))
  material = @pick(materials)
  copies = 1 + @rng.below(4)
  ordered = @orders.get(part)?.ordered else copies
  words = "{part} {width}x{depth} {material} {minutes}m"
  reply = spool.send(if @orders.has(part) { "REVISE {words}" } else { "SUBMIT {words} {ordered}" })

  design = number(field(reply, "design"))
  expect @designs.add(design)
  @orders[part] = Order { design, width, depth, material, minutes, ordered }
}

fn Model.change_order(edit self, edit spool: Spool, part: Str) {
  copies = 1 + @rng.below(4)
  verb = @pick(["SCRAP", "ORDER"])
  reply = spool.send("{verb} {part} {copies}")
  if not @orders.has(part) {
    expect reply.starts_with("ERR missing")
    return
  }

  printing = @printing(part)
  edit order = @orders[part]
  if verb == "SCRAP" {
    is_allowed = copies <= order.good
    expect reply.starts_with(if is_allowed { "OK" } else { "ERR fewer" })
    if is_allowed { order.good -= copies }
  } else {
    is_allowed = copies >= printing + order.good
    expect reply.starts_with(if is_allowed { "OK" } else { "ERR started" })
    if is_allowed { order.ordered = copies }
  }
}

// Drops the part, or its whole assembly.
fn Model.drop(edit self, edit spool: Spool, part: Str) {
  is_whole = @rng.below(2) == 0
  dropped = @parts_of(assembly_of(part)).filter(other => is_whole or other == part)
  reply = spool.send(if is_whole { "RETIRE {assembly_of(part)}" } else { "REMOVE {part}" })
  expect reply.starts_with(if dropped.is_empty() { "ERR missing" } else { "OK" })
  for other in dropped { @orders.swap_remove(other) }
  if @parts_of(assembly_of(part)).is_empty() { @dues.swap_remove(assembly_of(part)) }
}

fn Model.move(edit self, edit spool: Spool, part: Str) {
  new_name = @pick_part()
  reply = spool.send("MOVE {part} {new_name}")
  if not @orders.has(part) {
    expect reply.starts_with("ERR missing")
  } else if @orders.has(new_name) {
    expect reply.starts_with("ERR exists")
  } else {
    order = @order(part)
    expect reply.starts_with("OK 1\npart {new_name} design={order.design} ")
    @orders.swap_remove(part)
    @orders[new_name] = order
    if @parts_of(assembly_of(part)).is_empty() { @dues.swap_remove(assembly_of(part)) }
    for _, edit load in @loads {
      for edit piece in load.pieces {
        if piece.design == order.design { piece.part = new_name }
      }
    }
  }

  for machine in @loads.keys() { @check_bed(edit spool, machine) }
}

// Sets or clears a date. There are few to choose from, so that ties are common.
fn Model.date(edit self, edit spool: Spool, assembly: Str) {
  hours = @rng.below(4)
  is_cleared = @rng.below(5) == 0
  reply = spool.send(if is_cleared { "DUE {assembly} none" } else { "DUE {assembly} +{hours}h" })
  if @parts_of(assembly).is_empty() {
    expect reply.starts_with("ERR missing")
  } else if is_cleared {
    expect reply.starts_with("OK")
    @dues.swap_remove(assembly)
  } else if hours == 0 {
    expect reply.starts_with("ERR past")
  } else {
    expect reply.starts_with("OK")
    @dues[assembly] = whole_second(spool.now + 1h * hours)
  }
}

fn Model.visit(edit self, edit spool: Spool) {
  name = @pick(students)
  minutes = 1 + @rng.below(400)
  expect spool.send_as(student(name), "VISIT +{minutes}m").starts_with("OK")
  @visits.push_unique((whole_second(spool.now + 1m * minutes), name))
}

// Plans a visit for the finish that a bed showed, or a second to either side of it.
fn Model.visit_at_finish(edit self, edit spool: Spool) {
  running = @loads.values().filter(load => load.is_occupied() and load.finish - 1s > spool.now)
  if running.is_empty() { return }
  (at, name) = (@pick(running).finish + @pick([-1s, 0s, 0s, 1s]), @pick(students))
  expect spool.send_as(student(name), "VISIT {at}").starts_with("OK")
  @visits.push_unique((at, name))
}

// One of the students tries to cancel a coming visit, which may not be theirs.
fn Model.cancel(edit self, edit spool: Spool) {
  coming = @visits_after(spool.now)
  if coming.is_empty() { return }
  visit = (@pick(coming), @pick(students))
  reply = spool.send_as(student(visit.1), "CANCEL {visit.0}")
  expect reply.starts_with(if @visits.has(visit) { "OK" } else { "ERR missing" })
  @visits.retain(other => other != visit)
}

// Gives a verdict on a recent bed. It names the rest, or up to three pieces, which may repeat, have
// a verdict already or not exist.
fn Model.acknowledge(edit self, edit spool: Spool) {
  if @beds.is_empty() { return }
  occupied = @loads.values().filter(load => load.is_occupied()).map(load => load.bed)
  bed = @pick(occupied + occupied + @beds.last_items(2))
  verdict = @pick(["good", "good", "failed"])
  (machine, pieces) = @pieces_on(bed) else {
    expect spool.send("{verdict} {bed} 1") == "ERR missing there's no such bed"
    return
  }

  is_rest = @rng.below(3) == 0
  var numbers = List<Int>()
  if is_rest {
    for index, piece in pieces {
      if piece.state == "printing" { numbers.push(index + 1) }
    }
  } else {
    for _ in 0..=@rng.below(3) { numbers.push(1 + @rng.below(pieces.size)) }
    if @rng.below(10) == 0 { numbers.push(pieces.size + 1) }
  }

  words = if is_rest { "rest" } else { numbers.map(number => "{number}").join(" ") }
  request = "{verdict} {bed} {words}"
  reply = spool.send(request)
  if numbers.has(pieces.size + 1) {
    expect reply == "ERR missing there's no such piece"
  } else if numbers.any(number => not ["printing", verdict].has(pieces[number - 1].state)) {
    expect reply.starts_with("ERR settled")
  } else {
    expect reply.count("state={verdict}") == Set.of(numbers).size
    if @rng.below(2) == 0 { spool.run([request]) }
    for number in numbers { @settle(machine, number, verdict) }
  }

  @check_bed(edit spool, machine)
}

fn Model.pieces_on(self, bed: Int) -> (Machine, List<Placed>)? {
  for machine, load in @loads {
    if load.bed == bed { return (machine, load.pieces) }
  }

  none
}

fn Model.settle(edit self, machine: Machine, number: Int, verdict: Str) {
  edit piece = @loads[machine].pieces[number - 1]
  if piece.state != "printing" { return }
  piece.state = verdict
  for _, edit order in @orders {
    if verdict == "good" and order.design == piece.design { order.good += 1 }
  }
}

fn Model.call(edit self, edit spool: Spool, machine: Machine, material: Str) {
  reply = machine.call(edit spool, material)
  lines = reply.lines()
  @loaded[machine] = material
  if @loads.get(machine) is some(load) and load.is_occupied() {
    expect field(lines[1], "reason") == "not-unloaded"
    return
  }

  visit = @visits_after(spool.now).min() else {
    expect field(lines[1], "reason") == "no-visit"
    return
  }

  printable = @orders.keys().filter(part => {
    order = @order(part)
    @waiting(part) > 0
      and order.material == material
      and machine.has_room(order)
      and spool.now + 1m * (machine.warm_up + order.minutes) <= visit
  })

  if printable.is_empty() {
    expect field(lines[1], "reason") == "nothing-fits"
    return
  }

  earliest = printable.filter_map(part => @due(part)).min()
  urgent = printable.filter(part => @due(part) == earliest)
  can_complete = urgent.any(part => @waiting_in(assembly_of(part)) == 1)
  finish = spool.now + 1m * (machine.warm_up + @load_bed(machine, material, lines))
  expect finish <= visit
  expect time.parse(field(lines[1], "finish")) == whole_second(finish)
  expect time.parse(field(lines[1], "unload")) == visit

  // The earliest group that has anything to print goes first. If one piece would complete an
  // assembly of that group, the bed completes at least one of them.
  expect urgent.has(field(lines[2], "part"))
  if can_complete {
    expect urgent.any(part => @waiting_in(assembly_of(part)) == 0)
  }
}

// Checks a bed's pieces and records them. Returns the minutes that they take.
fn Model.load_bed(edit self, machine: Machine, material: Str, lines: [Str]) -> Int {
  bed = number(subject(lines[1]))
  expect not @beds.has(bed)
  @beds.push(bed)
  finish = time.parse(field(lines[1], "finish")) else panic("a bed has a finish")
  @loads[machine] = Load { bed, finish, pieces: [] }

  var areas = List<Area>(), minutes = 0
  for line in lines[2..] {
    part = field(line, "part")
    order = @order(part)
    expect @waiting(part) > 0 and number(field(line, "design")) == order.design
    expect order.material == material

    (x, y) = pair(field(line, "at"), ",")
    (width, depth) = pair(field(line, "size"), "x")
    is_turned = field(line, "turned") == "yes"
    expect (order.width, order.depth) == if is_turned { (depth, width) } else { (width, depth) }
    expect machine.margin <= x and x + width <= machine.width - machine.margin
    expect machine.margin <= y and y + depth <= machine.depth - machine.margin
    for other in areas {
      across = max(x, other.x) - min(x + width, other.x + other.width)
      along = max(y, other.y) - min(y + depth, other.y + other.depth)
      expect max(across, along) >= machine.gap
    }

    areas.push(Area { x, y, width, depth })
    minutes += order.minutes
    @loads[machine].pieces.push(Placed { part, design: order.design })
  }

  minutes
}

// ## Listings

fn Model.check_counts(self, edit spool: Spool) {
  var ready = List<Text>()
  for assembly in assemblies {
    names = @parts_of(assembly)
    lines = spool.list("PARTS {assembly}")
    expect lines.size == names.size
    for index, part in names {
      order = @order(part)
      expect lines[index].ends_with(
        "ordered={order.ordered} good={order.good} printing={@printing(part)} waiting={@waiting(part)}"
      )
    }

    if not names.is_empty() and names.all(part => @order(part).good == @order(part).ordered) {
      ready.push(assembly)
    }
  }

  expect spool.list("READY").map(line => subject(line)) == ready
}

fn Model.check_dates(self, edit spool: Spool) {
  for line in spool.list("ASSEMBLIES") {
    due = if line.contains(" due=") { time.parse(field(line, "due")) } else { none }
    expect due == @dues.get(subject(line))
  }
}

fn Model.check_bed(self, edit spool: Spool, machine: Machine) {
  lines = spool.list("BED {machine.name}")[1..]
  pieces = @loads[machine].pieces
  expect lines.size == pieces.size
  for index, piece in pieces {
    is_current = @orders.get(piece.part)?.design == piece.design
    expect field(lines[index], "part") == piece.part
    expect lines[index].ends_with(
      if is_current { "state={piece.state}" } else { "state={piece.state} superseded=yes" }
    )
  }
}

fn Model.check_visits(self, edit spool: Spool) {
  listed = spool.list("VISITS").map(line => (time.parse(subject(line)), field(line, "student")))
  expect listed == @visits
    .filter(visit => visit.0 > spool.now)
    .sorted()
    .map(((at, name)) => (some(at), "{name}"))
}

fn Model.check_stuck(self, edit spool: Spool) {
  var stuck = List<(Text, Text)>()
  for part in assemblies.flat_map(assembly => @parts_of(assembly)) {
    if @waiting(part) > 0 and @obstacle(spool, part) is some(reason) { stuck.push((part, reason)) }
  }

  expect spool.list("STUCK").map(line => (subject(line), field(line, "reason"))) == stuck
}

// Asks as if the server had been restarted with some of the printers left out.
fn Model.check_stuck_with_fewer_printers(edit self, spool: Spool) {
  var restarted = copy spool
  restarted.printer_names.retain(_ => @rng.below(2) == 0)
  @check_stuck(edit restarted)
}

fn Model.obstacle(self, spool: Spool, part: Str) -> Text? {
  order = @order(part)
  in_service = @loaded.keys().filter(machine => spool.printer_names.has(machine.name))
  if in_service.is_empty() { return "no-printer" }
  large_enough = in_service.filter(machine => machine.has_room(order))
  if large_enough.is_empty() { return "too-big" }
  suitable = large_enough.filter(machine => @loaded[machine] == order.material)
  if suitable.is_empty() { return "not-loaded" }

  if suitable.any(machine => @would_get(spool, machine, part)) { none } else { "no-time" }
}

// Plays the coming visits on a copy of the spool that has no other part, and returns whether the
// printer is ever given this one. It calls a moment from now, and a moment after each visit.
fn Model.would_get(self, spool: Spool, machine: Machine, part: Str) -> Bool {
  var future = copy spool
  for other in @orders.keys() {
    if other != part { future.run(["REMOVE {other}"]) }
  }

  visits = @visits_after(spool.now)
  for at in [spool.now] + visits {
    future.now = at + 1ms
    if visits.has(at) and @loads.get(machine) is some(load) and load.finish <= at {
      future.run(["GOOD {load.bed} rest"])
    }

    if machine.call(edit future, @loaded[machine]).contains("part={part} ") { return true }
  }

  false
}

// ## Forecasts

// Asks for a forecast, and then has the club do just what it supposes. The model keeps its own
// counts meanwhile, and they say when each assembly became ready.
fn Model.follow_forecast(edit self, edit spool: Spool) {
  lines = spool.list("FORECAST")
  names = assemblies.filter(name => not @parts_of(name).is_empty())
  machines = @loaded.keys().filter(machine => spool.printer_names.has(machine.name))
  asked = spool.now

  var ready_at = Map<Text, Moment>()
  for at in [asked] + Set.of(@visits_after(asked)).keys() {
    if at != asked {
      spool.now = at
      for machine in machines { @unload_if_finished(edit spool, machine) }
      spool.now += 1s
    }

    for name in names {
      if @left_in(name) == 0 and not ready_at.has(name) { ready_at[name] = at }
    }

    for machine in machines.sorted_by(machine => machine.name) {
      @call(edit spool, machine, @loaded[machine])
    }

    @check_counts(edit spool)
  }

  dated = @dues.keys().sorted_by(name => (@dues[name], name))
  expect lines.map(line => subject(line)) == dated + names.filter(name => not dated.has(name))
  for line in lines { @check_forecast(line, asked, ready_at.get(subject(line))) }
}

fn Model.unload_if_finished(edit self, edit spool: Spool, machine: Machine) {
  load = @loads.get(machine) else return
  if load.finish > spool.now { return }
  spool.run(["GOOD {load.bed} rest"])
  for number in 1..=load.pieces.size { @settle(machine, number, "good") }
}

fn Model.left_in(self, assembly: Str) -> Int {
  @parts_of(assembly).sum(part => @waiting(part) + @printing(part))
}

fn Model.check_forecast(self, line: Str, asked: Moment, ready_at: Moment?) {
  expected = field(line, "expected")
  match ready_at {
    none => expect expected == "none"
    some(at) if at == asked => expect expected == "now"
    some(at) => expect time.parse(expected) == at
  }

  expect number(field(line, "left")) == @left_in(subject(line))
  expect line.words().count() == if @dues.has(subject(line)) { 6 } else { 4 }
  due = @dues.get(subject(line)) else return
  is_on_time = ready_at is some(at) and at <= max(due, asked)
  expect time.parse(field(line, "due")) == due
  expect field(line, "on-time") == if is_on_time { "yes" } else { "no" }
}

// ## Seasons

fn play_season(seed: u64) {
  var spool = Spool {}, model = Model { rng: random.new(seed) }
  for _ in 0..200 {
    part = model.pick_part()
    match model.rng.below(42) {
      0..=4 => model.design(edit spool, part)
      5..=7 => model.change_order(edit spool, part)
      8 => model.drop(edit spool, part)
      9..=11 => model.visit(edit spool)
      12 => model.cancel(edit spool)
      13 | 14 => spool.now += 1m * model.rng.below(200)
      15..=22 => model.call(edit spool, model.pick(Machine.all), model.pick(materials))
      23 | 24 => {
        model.check_visits(edit spool)
        model.check_stuck(edit spool)
        model.check_stuck_with_fewer_printers(spool)
      }
      25..=27 => model.date(edit spool, assembly_of(part))
      28..=32 => model.move(edit spool, part)
      33 => spool.now += 250ms * model.rng.below(8)
      34 => {
        model.visit_at_finish(edit spool)
        model.check_stuck(edit spool)
      }
      else => model.acknowledge(edit spool)
    }

    model.check_counts(edit spool)
    model.check_dates(edit spool)
  }

  for _ in 0..model.rng.below(6) { model.visit(edit spool) }
  if model.rng.below(2) == 0 { model.visit_at_finish(edit spool) }
  spool.printer_names.retain(_ => model.rng.below(4) > 0)
  model.follow_forecast(edit spool)
}

// Even a quick `stet test` plays all of these. `--for` keeps trying new ones in the test below.
test "200 seasons of random requests agree with the model" {
  set_time_limit(120s)
  play_season(u64(each(0..200)))
}

test "a season from any seed agrees with the model" (seed: u64) { play_season(seed) }
