// How the glass is heated before it's annealed, and the file that this is read from.
part proofs/firing

import ./glass { Glass }
import ./reading { FileError, LineError, as_text, missing, parse_temperature, set_once }
import ./units { Hold, Rate, Scale, Temperature, Thickness, degrees_text }

// It heats from `bottom` to `top`, and any hold is at the top.
pub data HeatingStage { bottom: Temperature, top: Temperature, rate: Rate, hold: Hold? }
  where bottom < top

pub spec fn HeatingStage.overlaps(self, other: HeatingStage) -> Bool {
  @bottom < other.top and other.bottom < @top
}

// The stages run up from the kiln's first temperature, with no gaps. Their rates are for the
// `reference` thickness.
pub data Firing { reference: Thickness, stages: List<HeatingStage> }
  where stages.size > 0, every i in 1..stages.size { stages[i].bottom == stages[i - 1].top }

pub fn Firing.top_temperature(self) -> Temperature { @stages[@stages.size - 1].top }

// Reads a firing for the `fired` glass. It has to be in that glass's scale, and to get as hot as
// its annealing temperature.
pub fn parse(text: Str, fired: Glass) -> Firing {
  claim never panics
  claim terminates
  claim if succeeds { describes(text.lines(), result, fired) }
  claim every firing: Firing {
    if describes(text.lines(), firing, fired) { succeeds }
  }

  var draft = Draft {}
  lines = text.lines()
  for index, line in lines {
    invariant draft.has_read(lines[..index].map(meaning), fired.scale)

    prove every firing: Firing {
      if describes(lines, firing, fired) { draft.accepts(meaning(line), fired.scale) }
    } by {
      good_line_is_accepted(draft, lines, index, firing, fired)
    }

    line_number = index + 1
    draft.add_line(line, line_number, fired.scale) catch e {
      fail FileError { line_number, message: e.message }
    }
  }

  if draft.scale is none { fail missing("scale {fired.scale.letter}") }
  reference = draft.reference else fail missing("reference 6mm")
  if draft.start is none { fail missing("start 21") }
  last = draft.stages.last() else fail missing("heat to 538 at 222")
  if last.top < fired.annealing_temperature() {
    annealing = "{degrees_text(fired.annealing_temperature())}, the annealing temperature"
    fail FileError {
      line_number: draft.last_stage_line,
      message: "the last stage has to end at or above {annealing}",
    }
  }

  Firing { reference, stages: draft.stages }
}

// What the lines so far have said.
type Draft {
  scale: Scale? = none,
  reference: Thickness? = none,
  start: Temperature? = none,
  stages: List<HeatingStage> = [],

  // A firing that ends too cool is only found out at the end of the file, and is reported here.
  last_stage_line: Int? = none,
}

fn Draft.add_line(edit self, line: Str, line_number: Int, glass_scale: Scale) {
  claim succeeds == (old self).accepts(meaning(line), glass_scale)
  claim if succeeds { @follows(old self, meaning(line)) }

  words = reading.without_comment(line).words().list()
  [keyword, ..] = words else return
  value = words[1..].join(" ")
  match keyword {
    "scale" => {
      set_once(edit @scale, keyword, reading.parse_scale(value))
      if @scale != glass_scale {
        fail reading.invalid("the scale", "{glass_scale.letter}, as in the glass file")
      }
    }
    "reference" => set_once(edit @reference, keyword, reading.parse_reference(value))
    "start" => set_once(edit @start, keyword, parse_temperature(value))
    "heat" => {
      @add_stage(words)
      @last_stage_line = line_number
    }
    else => fail LineError { message: "expected scale, reference, start or heat" }
  }
}

const stage_form = "expected `heat to TEMPERATURE at RATE`, with `hold TIME` after it if it holds"

fn Draft.add_stage(edit self, words: [Str]) {
  proved require words.size > 0 and words[0] == "heat"

  spec line = stage_line(words.map(word => word.bytes)) else :mistake
  claim succeeds == (old self).accepts_stage(line)
  claim if succeeds { @follows(old self, line) }

  ["heat", "to", top_text, "at", rate_text, ..] = words else fail LineError { message: stage_form }
  top = parse_temperature(top_text)
  rate = reading.parse_rate(rate_text)
  hold: Hold? = match words[5..] {
    [] => none
    ["hold", ..] => reading.parse_hold(words[6..].join(" "))
    else => fail LineError { message: stage_form }
  }

  bottom = @stages.last()?.top
    else @start
    else fail LineError { message: "the `start` line has to come before the stages" }
  if top <= bottom {
    fail LineError {
      message: "this stage has to end above {degrees_text(bottom)}, where it starts",
    }
  }

  @stages.push(HeatingStage { bottom, top, rate, hold })
}

// The rest of this file states what a file means, for the claims of `parse`.

spec type Line =
  | blank
  | scale(Scale)
  | reference(Thickness)
  | start(Temperature)
  | heat(Temperature, Rate, Hold?)
  | mistake

// The scale, the reference and the start have exactly one line each, and each stage has its own, in
// order after the `start` line. Every other line is blank or a comment.
pub spec fn describes(file: [Str], firing: Firing, fired: Glass) -> Bool {
  lines = file.map(meaning)
  not lines.has(:mistake)
    and lines.filter(line => line is :scale(_)) == [:scale(fired.scale)]
    and lines.filter(line => line is :reference(_)) == [:reference(firing.reference)]
    and lines.filter(line => line is :start(_) | :heat(_, _, _))
      == [:start(firing.stages[0].bottom)]
        + firing.stages.map(stage => Line.heat(stage.top, stage.rate, stage.hold))
    and firing.stages[firing.stages.size - 1].top >= fired.stages[0].top
}

spec fn meaning(line: Str) -> Line {
  opaque
  if reading.may_hide_a_line(line) { return :mistake }
  words = line.cut('#').0.word_list()
  if words.size == 0 { return :blank }
  (if words[0] == "heat" { stage_line(words) } else { setting(words[0], words[1..]) }) else :mistake
}

spec fn setting(keyword: [u8], words: [List<u8>]) -> Line? {
  value = try as_text(words.join(" "))
  if keyword == "scale" and value == "C" { return :scale(:celsius) }
  if keyword == "scale" and value == "F" { return :scale(:fahrenheit) }
  if keyword == "reference" { return :reference(try Thickness.read(value)) }
  if keyword == "start" { return :start(try units.read_temperature(value)) }
  none
}

spec fn stage_line(words: [List<u8>]) -> Line? {
  if words.size < 5 or words[1] != "to" or words[3] != "at" { return none }
  top = try units.read_temperature(try as_text(words[2]))
  rate = try units.read_rate(try as_text(words[4]))
  if words.size == 5 { return :heat(top, rate, none) }
  if words[5] != "hold" { return none }
  :heat(top, rate, try Hold.read(try as_text(words[6..].join(" "))))
}
