// A glass's properties, and the file that they're read from.
part proofs/glass

import ./reading { FileError, LineError, as_text, missing, parse_temperature, set_once }
import ./units { Hold, Rate, Scale, Temperature, Thickness }

// `rate` is the fastest safe cooling between these temperatures, at the reference thickness.
pub data Stage { top: Temperature, bottom: Temperature, rate: Rate } where bottom < top

// The stages run down from the annealing temperature, with no gaps.
pub data Glass { scale: Scale, reference: Thickness, hold: Hold, stages: List<Stage> }
  where stages.size > 0, every i in 1..stages.size { stages[i].top == stages[i - 1].bottom }

pub fn Glass.annealing_temperature(self) -> Temperature { @stages[0].top }
pub fn Glass.final_temperature(self) -> Temperature { @stages[@stages.size - 1].bottom }

pub fn parse(text: Str) -> Glass {
  claim never panics
  claim terminates
  claim if succeeds { describes(text.lines(), result) }
  claim every glass: Glass {
    if describes(text.lines(), glass) { succeeds }
  }

  var draft = Draft {}
  lines = text.lines()
  for index, line in lines {
    invariant draft.has_read(lines[..index].map(meaning))

    prove every glass: Glass {
      if describes(lines, glass) { draft.accepts(meaning(line)) }
    } by {
      good_line_is_accepted(draft, lines, index, glass)
    }

    draft.add_line(line) catch e {
      fail FileError { line_number: index + 1, message: e.message }
    }
  }

  scale = draft.scale else fail missing("scale C")
  reference = draft.reference else fail missing("reference 6mm")
  if draft.anneal is none { fail missing("anneal 482") }
  hold = draft.hold else fail missing("hold 1h")
  if draft.stages.is_empty() { fail missing("cool to 427 at 83") }
  Glass { scale, reference, hold, stages: draft.stages }
}

// What the lines so far have said.
type Draft {
  scale: Scale? = none,
  reference: Thickness? = none,
  anneal: Temperature? = none,
  hold: Hold? = none,
  stages: List<Stage> = [],
}

fn Draft.add_line(edit self, line: Str) {
  claim succeeds == (old self).accepts(meaning(line))
  claim if succeeds { @follows(old self, meaning(line)) }

  words = reading.without_comment(line).words().list()
  [keyword, ..] = words else return
  value = words[1..].join(" ")
  match keyword {
    "scale" => set_once(edit @scale, keyword, reading.parse_scale(value))
    "reference" => set_once(edit @reference, keyword, reading.parse_reference(value))
    "anneal" => set_once(edit @anneal, keyword, parse_temperature(value))
    "hold" => set_once(edit @hold, keyword, reading.parse_hold(value))
    "cool" => @add_stage(words)
    else => fail LineError { message: "expected scale, reference, anneal, hold or cool" }
  }
}

fn Draft.add_stage(edit self, words: [Str]) {
  proved require words.size > 0 and words[0] == "cool"

  spec line = setting(words.map(word => word.bytes)) else :mistake
  claim succeeds == (old self).accepts(line)
  claim if succeeds { @follows(old self, line) }

  ["cool", "to", bottom_text, "at", rate_text] = words
    else fail LineError { message: "expected `cool to TEMPERATURE at RATE`" }
  bottom = parse_temperature(bottom_text)
  rate = reading.parse_rate(rate_text)
  top = @stages.last()?.bottom
    else @anneal
    else fail LineError { message: "the `anneal` line has to come before the stages" }
  if bottom >= top {
    fail LineError {
      message: "this stage has to end below {units.degrees_text(top)}, where it starts",
    }
  }

  @stages.push(Stage { top, bottom, rate })
}

// The rest of this file states what a file means, for the claims of `parse`.

spec type Line =
  | blank
  | scale(Scale)
  | reference(Thickness)
  | hold(Hold)
  | anneal(Temperature)
  | cool(Temperature, Rate)
  | mistake

// Each property has exactly one line, and each stage has its own, in order after the `anneal` line.
// Every other line is blank or a comment.
pub spec fn describes(file: [Str], glass: Glass) -> Bool {
  lines = file.map(meaning)
  not lines.has(:mistake)
    and lines.filter(line => line is :scale(_)) == [:scale(glass.scale)]
    and lines.filter(line => line is :reference(_)) == [:reference(glass.reference)]
    and lines.filter(line => line is :hold(_)) == [:hold(glass.hold)]
    and lines.filter(line => line is :anneal(_) | :cool(_, _))
      == [:anneal(glass.stages[0].top)]
        + glass.stages.map(stage => Line.cool(stage.bottom, stage.rate))
}

spec fn meaning(line: Str) -> Line {
  opaque
  if reading.may_hide_a_line(line) { return :mistake }
  words = line.cut('#').0.word_list()
  if words.size == 0 { return :blank }
  setting(words) else :mistake
}

spec fn setting(words: [List<u8>]) -> Line? {
  if words.size == 5 and words[0] == "cool" and words[1] == "to" and words[3] == "at" {
    return :cool(
      try units.read_temperature(try as_text(words[2])),
      try units.read_rate(try as_text(words[4])),
    )
  }

  if words.size == 0 { return none }
  value = try as_text(words[1..].join(" "))
  if words[0] == "scale" and value == "C" { return :scale(:celsius) }
  if words[0] == "scale" and value == "F" { return :scale(:fahrenheit) }
  if words[0] == "reference" { return :reference(try Thickness.read(value)) }
  if words[0] == "hold" { return :hold(try Hold.read(value)) }
  if words[0] == "anneal" { return :anneal(try units.read_temperature(value)) }
  none
}
