// Reads a farm file. README.md describes the format.
import unicode
import ./curve { Curve, Point }
import ./farm {
  Amps, Change, Dollars, Energizer, Farm, Ground, Money, Paddock, Place, Reading, Repair, Run,
  RunList, Stake, Switch, Target, Tenths, Volts, WetDry,
}
import ./joins { Link }
import ./statement as statements { Mistake, Statement, Zero }

// The kinds of line. They're read in this order, which lets a file have them in any.
table Kind   | word: Str {
  target     | "target"
  cow        | "cow"
  energizer  | "energizer"
  run        | "run"
  switch     | "switch"
  stake      | "stake"
  paddock    | "paddock"
  repair     | "repair"
  reading    | "reading"
  earth_test | "earth-test"
}

// The names of one kind of thing, numbered in the order that they came.
type Names { noun: Text, numbers: Map<Text, Size> = Map() }

fn Names.declare(edit self, edit line: Statement) -> Text {
  name = line.word("a name for the {@noun}")
  if @numbers.put(unicode.name_key(name), @numbers.size) is not none {
    fail line.mistake("another {@noun} is called '{name}'")
  }

  name
}

fn Names.find(self, edit line: Statement) -> Size {
  name = line.word("the name of the {@noun}")
  @numbers.get(unicode.name_key(name)) else fail line.mistake("no {@noun} is called '{name}'")
}

type Reader {
  farm: Farm,
  usual_footing: WetDry,
  posts: Names = Names { noun: "post" },
  energizers: Names = Names { noun: "energizer" },
  runs: Names = Names { noun: "run" },
  switches: Names = Names { noun: "switch" },
  paddocks: Names = Names { noun: "paddock" },
  repairs: Names = Names { noun: "repair" },
}

pub fn parse(text: Str) -> Farm {
  var lines = Map.of(Kind.all, kind => (kind, List<Statement>()))
  var in_file_order = statements.split(text)
  for edit line in in_file_order {
    kind = read_kind(edit line)
    lines[kind].push(line)
  }

  target_volts = read_target(only(lines[:target], "target 3000"))
  (cow_ohms, usual_footing) = read_cow(only(lines[:cow], "cow ohms=500 footing=50/400"))
  var reader = Reader { farm: Farm { target_volts, cow_ohms }, usual_footing }
  for kind, edit of_kind in lines {
    for edit line in of_kind {
      match kind {
        :target | :cow => continue
        :energizer => reader.add_energizer(edit line)
        :run => reader.add_run(edit line)
        :switch => reader.add_switch(edit line)
        :stake => reader.farm.stakes.push(reader.read_stake(edit line))
        :paddock => reader.add_paddock(edit line)
        :repair => reader.add_repair(edit line)
        :reading => reader.add_reading(edit line)
        :earth_test => reader.add_earth_test(edit line)
      }

      line.finish()
    }
  }

  if reader.farm.energizers.is_empty() {
    fail Mistake { line: none, message: "there's no energizer" }
  }

  reader.farm.readings.sort_by(reading => reading.line)
  reader.farm
}

fn read_kind(edit line: Statement) -> Kind {
  word = line.word("a word such as 'run' to begin the line")
  Kind.all.first_where(kind => kind.word == word)
    else fail line.mistake("'{word}' isn't one of {Kind.all.map(kind => kind.word).join(", ")}")
}

fn only(lines: [Statement], example: Str) -> Statement {
  if lines.get(1) is some(second) { fail second.mistake("a farm has only one of these lines") }
  lines.first() else fail Mistake { line: none, message: "it needs a line such as '{example}'" }
}

fn read_target(take line: Statement) -> Target {
  word = line.word("the target in volts")
  line.finish()
  if word.to_int() is some(volts) and Target.of(volts) is some(target) { return target }
  fail line.mistake("the target should be a whole number of volts from 1 to 1e12, not '{word}'")
}

fn read_cow(take line: Statement) -> (F64, WetDry) {
  ohms = read_number(edit line, "ohms")
  footing = read_wet_dry(edit line, "footing", :allowed)
  line.finish()
  (ohms, footing)
}

fn Reader.add_energizer(edit self, edit line: Statement) {
  name = @energizers.declare(edit line)
  live = @post(line.word("the post of its live terminal"))
  earth = @post(line.word("the post of its earth terminal"))
  @farm.energizers.push(Energizer { name, live, earth, curve: read_curve(edit line) })
}

fn Reader.add_run(edit self, edit line: Statement) {
  name = @runs.declare(edit line)
  ends = @read_ends(edit line)
  @farm.runs.push(read_run(edit line, name, ends))
}

fn Reader.add_switch(edit self, edit line: Statement) {
  name = @switches.declare(edit line)
  ends = @read_ends(edit line)
  is_open = match line.word("open or closed") {
    "open" => true
    "closed" => false
    else => fail line.mistake("expected open or closed")
  }

  @farm.switches.push(Switch { name, ends, is_open })
}

fn Reader.add_paddock(edit self, edit line: Statement) {
  name = @paddocks.declare(edit line)
  runs = @read_runs(edit line)
  footing = read_wet_dry(edit line, "footing", :allowed, @usual_footing)
  @farm.paddocks.push(Paddock { name, runs, footing })
}

fn Reader.add_repair(edit self, edit line: Statement) {
  name = @repairs.declare(edit line)
  cost = read_cost(edit line)
  change = @read_change(edit line, name)
  @farm.repairs.push(Repair { name, cost, change })
}

fn read_cost(edit line: Statement) -> Dollars {
  text = line.setting("cost")
  if Money.read(text) is some(amount) and Dollars.of(amount) is some(cost) { return cost }
  fail line.mistake("cost= should be in dollars, such as 120 or 89.50, not '{text}'")
}

// A repair can only name what's there today, so that each can be made without the others.
fn Reader.read_change(edit self, edit line: Statement, repair: Str) -> Change {
  actions = "clear, rewire, close, replace, stake, run or energizer"
  match line.word(actions) {
    "clear" => :clear(@read_runs(edit line))
    "rewire" => :rewire(@read_runs(edit line), read_number(edit line, "ohms-per-km"))
    "close" => :close(@switches.find(edit line))
    "replace" => :replace(@energizers.find(edit line), read_curve(edit line))
    "stake" => :stake(@read_stake(edit line))
    "run" => {
      ends = Link { from: @posts.find(edit line), to: @posts.find(edit line) }
      :run(read_run(edit line, "{repair} (proposed)", ends))
    }
    "energizer" => {
      (live, earth) = (@posts.find(edit line), @farm.add_quoted_earth(repair))
      :energizer(
        Energizer { name: "{repair} (proposed)", live, earth, curve: read_curve(edit line) },
        read_wet_dry(edit line, "stake", :refused),
      )
    }
    else => fail line.mistake("expected {actions}")
  }
}

fn Reader.add_reading(edit self, edit line: Statement) {
  posts = Link { from: @posts.find(edit line), to: @posts.find(edit line) }
  amps = read_amps(edit line)
  @farm.readings.push(read_meter(edit line, :wire(posts, amps)))
}

fn Reader.add_earth_test(edit self, edit line: Statement) {
  energizer = @energizers.find(edit line)
  @farm.readings.push(read_meter(edit line, :earth(energizer)))
}

fn read_meter(edit line: Statement, place: Place) -> Reading {
  word = line.word("wet or dry")
  ground = Ground.from_name(word) else fail line.mistake("expected wet or dry")
  Reading { line: line.line, place, ground, volts: read_volts(edit line) }
}

fn read_volts(edit line: Statement) -> Volts {
  text = line.setting("volts")
  if text.to_int() is some(number) and Volts.of(number) is some(volts) { return volts }
  fail line.mistake("volts= should be a whole number from 1 to 1e12, not '{text}'")
}

fn read_amps(edit line: Statement) -> Amps {
  text = line.setting("amps")
  if Tenths.read(text) is some(number) and Amps.of(number) is some(amps) { return amps }
  fail line.mistake("amps= should be from 0 to 1e12, with at most one decimal place, not '{text}'")
}

// A post exists once an energizer, a run or a switch names it.
fn Reader.post(edit self, name: Str) -> Size {
  number = @posts.numbers.get_or_insert(unicode.name_key(name), @farm.posts.size)
  if number == @farm.posts.size { @farm.posts.push(name) }
  number
}

fn Reader.read_ends(edit self, edit line: Statement) -> Link {
  from = @post(line.word("the post where it starts"))
  Link { from, to: @post(line.word("the post where it ends")) }
}

fn Reader.read_runs(self, edit line: Statement) -> RunList {
  var runs = List<Size>()
  while line.has_words() { runs.push(@runs.find(edit line)) }
  RunList.of(runs) else fail line.mistake("expected at least one run")
}

fn Reader.read_stake(self, edit line: Statement) -> Stake {
  Stake { post: @posts.find(edit line), ohms: read_wet_dry(edit line, "ohms", :refused) }
}

fn read_run(edit line: Statement, name: Str, ends: Link) -> Run {
  metres = read_number(edit line, "metres")
  ohms_per_km = read_number(edit line, "ohms-per-km")
  weeds = read_wet_dry(edit line, "weeds", :allowed, WetDry { wet: 0.0, dry: 0.0 })
  Run { name, ends, metres, ohms_per_km, weeds }
}

fn read_number(edit line: Statement, key: Str) -> F64 {
  text = line.setting(key)
  line.number("{key}=", text, :refused)
}

// The setting is required unless it has a `usual` value.
fn read_wet_dry(edit line: Statement, key: Str, zero: Zero, usual: WetDry? = none) -> WetDry {
  text = line.optional_setting(key) else {
    return usual else fail line.mistake("{key}= is missing")
  }

  (wet, some(dry)) = text.cut('/') else fail line.mistake("write {key}=WET/DRY, with two numbers")
  WetDry { wet: line.number("{key}=", wet, zero), dry: line.number("{key}=", dry, zero) }
}

fn read_curve(edit line: Statement) -> Curve {
  text = line.setting("curve")
  points = text.split(',').map(point => {
    (load, some(volts)) = point.cut(':')
      else fail line.mistake("write a curve as OHMS:VOLTS pairs, such as curve=open:9000,500:7000")

    Point {
      siemens: if load == "open" { 0.0 } else { 1.0 / line.number("a load", load, :refused) },
      volts: line.number("a voltage", volts, :refused),
    }
  })

  Curve.new(points) catch flaw { fail line.mistake(flaw.message) }
}
