// Closures as a plain list of the directions that each covers, beside each direction's own time. It
// shares no code with the engine.
import ./samples { JunctionNumber, Pace, Road }

pub type Name = Int where 0 <= it < 4

// A line for `close`. Closure n is named cn, and `road` picks one of the map's.
pub data Line { closure: Name, road: u8, from: From }

pub type From = anywhere | start | end

data Shut { closure: Name, street: Int, is_backward: Bool }

// A line for `update`, whose times may be signed.
pub data Delay { road: u8, time: Word, back: Word? }

pub type Word = plain(Pace) | plus(Amount) | minus(Amount)

pub table Amount | seconds: Int {
  zero           | 0
  one            | 1
  three          | 3
  nearly_most    | 999_999_997
  most           | 999_999_999
}

// `own` has a time for each direction of each road, or none for closed.
pub type Town { roads: List<Road>, own: List<List<Int?>>, shut: List<Shut> = [] }

pub fn Town.new(take roads: List<Road>) -> Town {
  own = roads.map(road => own_times(road, road.pace, road.back else :closed))
  Town { roads, own }
}

fn own_times(road: Road, pace: Pace, back: Pace) -> List<Int?> {
  if road.back is none { [pace.seconds] } else { [pace.seconds, back.seconds] }
}

// Each direction of a road, with the junction that it leaves.
fn directions(road: Road) -> List<(Bool, JunctionNumber)> {
  if road.back is none { [(false, road.from)] } else { [(false, road.from), (true, road.to)] }
}

// Returns the file, and whether it's free of mistakes.
pub fn Town.close(edit self, lines: [Line]) -> (Text, Bool) {
  var text = "", is_right = true
  var shut = @shut.filter(each => not lines.any(line => line.closure == each.closure))
  for line in lines {
    street = Int(line.road) % @roads.size
    road = @roads[street]
    from: JunctionNumber? = match line.from {
      :anywhere => none
      :start => road.from
      :end => road.to
    }

    text.add("c{line.closure} s{street}{from.map(junction => " j{junction}") else ""}\n")
    covered = directions(road).filter(each => from is none or from == each.1)
    if covered.is_empty() { is_right = false }
    for (is_backward, _) in covered {
      shut.push(Shut { closure: line.closure, street, is_backward })
    }
  }

  if is_right { @shut = shut }
  (text, is_right)
}

// Returns whether they were all in force.
pub fn Town.reopen(edit self, names: [Name]) -> Bool {
  if not names.all(name => @shut.any(each => each.closure == name)) { return false }
  @shut.retain(each => not names.has(each.closure))
  true
}

// Returns the line for `update`.
pub fn Town.retime(edit self, choice: u8, pace: Pace, back: Pace) -> Text {
  street = Int(choice) % @roads.size
  @own[street] = own_times(@roads[street], pace, back)
  if @roads[street].back is none { return "s{street} {pace.word}\n" }
  "s{street} {pace.word} {back.word}\n"
}

fn Word.text(self) -> Text {
  match self {
    :plain(pace) => pace.word
    :plus(amount) => "+{amount.seconds}"
    :minus(amount) => "-{amount.seconds}"
  }
}

// Returns the file, and the number of its first bad line.
pub fn Town.delay(edit self, lines: [Delay]) -> (Text, Int?) {
  var text = "", own = copy @own, bad = List<Int>()
  for i, line in lines {
    street = Int(line.road) % @roads.size
    text.add("s{street} {line.time.text()}{line.back.map(word => " {word.text()}") else ""}\n")
    if line.back is not none and own[street].size == 1 { bad.push(i + 1) }
    for direction, edit time in own[street] {
      match if direction == 0 { line.time } else { line.back else line.time } {
        :plain(pace) => time = pace.seconds
        :plus(amount) => time = time.map(seconds => seconds + amount.seconds)
        :minus(amount) => time = time.map(seconds => seconds - amount.seconds)
      }

      if time is some(seconds) and not (0 <= seconds <= 999_999_999) { bad.push(i + 1) }
    }
  }

  if bad.is_empty() { @own = own }
  (text, bad.first())
}

fn Town.map_line(self, street: Int, times: [Int?]) -> Text {
  words = times.map(time => time.map(seconds => "{seconds}") else "closed")
  arrow = if times.size == 1 { "->" } else { "<->" }
  "s{street} j{@roads[street].from} {arrow} j{@roads[street].to} {words.join(" ")}\n"
}

pub fn Town.count(self) -> Int { Set.of(@shut.map(each => each.closure)).size }

// The map that a courier meets.
pub fn Town.map_met(self) -> Text {
  var met = copy @own
  for each in @shut { met[each.street][Int(each.is_backward)] = none }
  List.filled_by(met.size, street => @map_line(street, met[street])).join("")
}

// What `closures` prints, or just the lines for one street.
pub fn Town.listing(self, only: Int? = none) -> Text {
  var lines = List<Text>()
  for each in @shut {
    if only is some(street) and street != each.street { continue }
    all = directions(@roads[each.street])
    covered = all.filter(direction => @shut.has(Shut { ..each, is_backward: direction.0 }))
    from = if covered == all { "" } else { " j{covered[0].1}" }
    lines.push_unique("c{each.closure} s{each.street}{from}\n")
  }

  lines.sorted().join("")
}

pub fn Town.describe(self, street: Int) -> Text {
  "{@map_line(street, @own[street])}{@listing(only: street)}"
}
