// Plays a season of random requests, and judges every reply by a model that's written from the
// spec. The model sees only the protocol's text, and shares no code with the server.
import sim
import time
import ./helpers { printer, Spool }
import ./parts

// The plate is 100 by 80 mm.
const margin = 4
const gap = 2
const warm_up = 5

data Order {
  design: Int,
  width: Int,
  depth: Int,
  material: Text,
  minutes: Int,
  ordered: Int,
  good: Int = 0,
}

data Placed { bed: Int, number: Int, printer: Text, part: Text, design: Int }
data Area { x: Int, y: Int, width: Int, depth: Int }

type Model {
  orders: Map<Text, Order> = Map(),
  on_beds: List<Placed> = [],
  visits: List<Moment> = [],
  designs: Set<Int> = Set(),
}

fn field(line: Str, key: Str) -> Text {
  word = line.words().first_where(word => word.starts_with("{key}=")) else panic("no {key}")
  word[key.size + 1..]
}

fn number(text: Str) -> Int { text.to_int() else panic("{text} isn't a number") }

fn pair(text: Str, separator: Str) -> (Int, Int) {
  (first, second) = text.cut_text(separator)
  (number(first), number(second else ""))
}

fn assembly_of(part: Str) -> Text { part.cut('/').0 }

fn Model.order(self, part: Str) -> Order { @orders.get(part) else panic("{part} wasn't ordered") }

fn Model.printing(self, part: Str) -> Int {
  @on_beds.count(piece => piece.design == @order(part).design)
}

fn Model.waiting(self, part: Str) -> Int {
  @order(part).ordered - @order(part).good - @printing(part)
}

fn Model.parts_of(self, assembly: Str) -> List<Text> {
  @orders.keys().filter(part => assembly_of(part) == assembly).sorted()
}

fn Model.waiting_in(self, assembly: Str) -> Int { @parts_of(assembly).sum(part => @waiting(part)) }

// ## Steps

// Submits the part, or revises it if it exists.
fn Model.design(edit self, edit spool: Spool, part: Str) {
  (width, depth, minutes) = (1 + Sim.below(75), 1 + Sim.below(95), 1 + Sim.below(60))
  material = ["pla", "pla", "petg"][Sim.below(3)]
  ordered = @orders.get(part)?.ordered else (1 + Sim.below(4))
  words = "{part} {width}x{depth} {material} {minutes}m"
  reply = spool.send(if @orders.has(part) { "REVISE {words}" } else { "SUBMIT {words} {ordered}" })

  design = number(field(reply, "design"))
  expect @designs.add(design)
  @orders[part] = Order { design, width, depth, material, minutes, ordered }
}

fn Model.change_order(edit self, edit spool: Spool, part: Str) {
  if not @orders.has(part) { return }
  var order = @order(part)
  copies = 1 + Sim.below(4)
  match Sim.below(5) {
    0 => {
      spool.run(["REMOVE {part}"])
      @orders.swap_remove(part)
      return
    }
    1 | 2 => {
      is_allowed = copies <= order.good
      expect spool.send("SCRAP {part} {copies}").starts_with("OK") == is_allowed
      if is_allowed { order.good -= copies }
    }
    else => {
      is_allowed = copies >= order.good + @printing(part)
      expect spool.send("ORDER {part} {copies}").starts_with("OK") == is_allowed
      if is_allowed { order.ordered = copies }
    }
  }

  @orders[part] = order
}

fn Model.acknowledge(edit self, edit spool: Spool) {
  if @on_beds.is_empty() { return }
  piece = @on_beds.remove(Sim.below(@on_beds.size))
  is_good = Sim.below(3) > 0
  request = "{if is_good { "GOOD" } else { "FAILED" }} {piece.bed} {piece.number}"
  for _ in 0..=Sim.below(2) { spool.run([request]) }

  for _, edit order in @orders {
    if is_good and order.design == piece.design { order.good += 1 }
  }
}

fn Model.call(edit self, edit spool: Spool, name: parts.Name, material: Str) {
  lines = spool.send_as(printer(name), "CALL 100x80 {margin} {gap} {warm_up}m {material}")
    .lines()
    .map(line => "{line}")
  if @on_beds.any(piece => piece.printer == name) {
    expect field(lines[1], "reason") == "not-unloaded"
    return
  }

  visit = @visits.filter(visit => visit > spool.now).min() else {
    expect field(lines[1], "reason") == "no-visit"
    return
  }

  printable = @orders.keys().filter(part => {
    order = @order(part)
    @waiting(part) > 0
      and order.material == material
      and max(order.width, order.depth) <= 100 - 2 * margin
      and min(order.width, order.depth) <= 80 - 2 * margin
      and spool.now + 1m * (warm_up + order.minutes) <= visit
  })

  if printable.is_empty() {
    expect field(lines[1], "reason") == "nothing-fits"
    return
  }

  can_complete = printable.any(part => @waiting_in(assembly_of(part)) == 1)
  finish = spool.now + 1m * (warm_up + @load_bed(name, material, lines))
  expect finish <= visit
  expect time.parse(field(lines[1], "finish")) == finish
  expect time.parse(field(lines[1], "unload")) == visit

  // If one piece would complete an assembly, the bed completes at least one.
  if can_complete {
    expect printable.any(part => @waiting_in(assembly_of(part)) == 0)
  }
}

// Checks a bed's pieces and records them. Returns the minutes that they take.
fn Model.load_bed(edit self, name: Str, material: Str, lines: [Text]) -> Int {
  bed = number(lines[1].words().list()[1])
  var areas = List<Area>(), minutes = 0
  for index, line in lines[2..] {
    part = field(line, "part")
    order = @order(part)
    expect @waiting(part) > 0 and number(field(line, "design")) == order.design
    expect order.material == material

    (x, y) = pair(field(line, "at"), ",")
    (width, depth) = pair(field(line, "size"), "x")
    is_turned = field(line, "turned") == "yes"
    expect (order.width, order.depth) == if is_turned { (depth, width) } else { (width, depth) }
    expect x >= margin and y >= margin and x + width <= 100 - margin and y + depth <= 80 - margin
    for other in areas {
      across = max(x, other.x) - min(x + width, other.x + other.width)
      along = max(y, other.y) - min(y + depth, other.y + other.depth)
      expect max(across, along) >= gap
    }

    areas.push(Area { x, y, width, depth })
    minutes += order.minutes
    @on_beds.push(Placed { bed, number: index + 1, printer: name, part, design: order.design })
  }

  minutes
}

fn Model.check_counts(self, edit spool: Spool, assembly: Str) {
  names = @parts_of(assembly)
  listing = spool.send("PARTS {assembly}")
  lines = listing.lines()[1..]
  expect lines.size == names.size
  for index, part in names {
    order = @order(part)
    expect lines[index].ends_with(
      "ordered={order.ordered} good={order.good} printing={@printing(part)} waiting={@waiting(part)}"
    )
  }

  is_ready = not names.is_empty() and names.all(part => @order(part).good == @order(part).ordered)
  expect spool.send("READY").contains("assembly {assembly} ") == is_ready
}

test "a season of random requests agrees with the model" {
  set_time_limit(120s)
  simulate(() => {
    var spool = Spool {}, model = Model {}
    assemblies = ["arm", "lift", "wheel"]
    for _ in 0..150 {
      part = "{assemblies[Sim.below(3)]}/{["a", "b"][Sim.below(2)]}"
      match Sim.below(16) {
        0 | 1 => model.design(edit spool, part)
        2 => model.change_order(edit spool, part)
        3 => {
          minutes = 1 + Sim.below(400)
          spool.run(["VISIT +{minutes}m"])
          model.visits.push(spool.now + 1m * minutes)
        }
        4 => spool.now += 1m * Sim.below(200)
        5..=9 => {
          material = ["pla", "pla", "petg"][Sim.below(3)]
          model.call(edit spool, ["prusa", "ender", "voron"][Sim.below(3)], material)
        }
        else => model.acknowledge(edit spool)
      }

      for assembly in assemblies { model.check_counts(edit spool, assembly) }
    }
  })
}
