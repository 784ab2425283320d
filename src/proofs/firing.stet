// How a Draft follows the lines of a file.
part of firing

spec fn Draft.accepts(self, line: Line, glass_scale: Scale) -> Bool {
  match line {
    :blank => true
    :scale(scale) => @scale is none and scale == glass_scale
    :reference(_) => @reference is none
    :start(_) => @start is none
    :heat(_, _, _) => @accepts_stage(line)
    :mistake => false
  }
}

spec fn Draft.accepts_stage(self, line: Line) -> Bool {
  line is :heat(top, _, _) and @reached() is some(bottom) and bottom < top
}

spec fn Draft.reached(self) -> Temperature? { @stages.last()?.top else @start }

// It's `before` with what this line says, and nothing else.
spec fn Draft.follows(self, before: Draft, line: Line) -> Bool {
  @scale == (if line is :scale(scale) { some(scale) } else { before.scale })
    and @reference
      == (if line is :reference(reference) { some(reference) } else { before.reference })
    and @start == (if line is :start(start) { some(start) } else { before.start })
    and if line is :heat(top, rate, hold) {
      @stages.size == before.stages.size + 1
        and @stages[..before.stages.size] == before.stages
        and @stages.last() is some(last)
        and before.reached() == last.bottom
        and last.top == top
        and last.rate == rate
        and last.hold == hold
    } else {
      @stages == before.stages
    }
}

spec fn Draft.has_read(self, lines: [Line], glass_scale: Scale) -> Bool {
  not lines.has(:mistake)
    and lines.filter(line => line is :scale(_))
      == (if @scale is not none { [:scale(glass_scale)] } else { [] })
    and lines.filter(line => line is :reference(_))
      == (if @reference is some(reference) { [:reference(reference)] } else { [] })
    and lines.filter(line => line is :start(_) | :heat(_, _, _))
      == (if @start is some(start) { [:start(start)] } else { [] })
        + @stages.map(stage => Line.heat(stage.top, stage.rate, stage.hold))
    and (@stages.size == 0 or @start == @stages[0].bottom)
}

// Each kind of line that has been read, with the next line, is the start of all the lines of that
// kind. So the next line isn't a repeat, and if it's a stage, it's the firing's next one.
proof fn good_line_is_accepted(
  draft: Draft,
  file: [Str],
  index: Int,
  firing: Firing,
  fired: Glass,
) {
  require 0 <= index < file.size, describes(file, firing, fired)
  require draft.has_read(file[..index].map(meaning), fired.scale)

  claim draft.accepts(meaning(file[index]), fired.scale)

  spec read = file[..index].map(meaning)
  spec next = meaning(file[index])
  spec rest = file[index + 1..].map(meaning)
  prove file.map(meaning) == read + [next] + rest
  filter_join(read + [next], rest, line => line is :scale(_))
  filter_join(read + [next], rest, line => line is :reference(_))
  filter_join(read + [next], rest, line => line is :start(_) | :heat(_, _, _))
  if next is :heat(top, _, _) {
    spec done = read.filter(line => line is :start(_) | :heat(_, _, _))
    spec all = file.map(meaning).filter(line => line is :start(_) | :heat(_, _, _))
    spec count = draft.stages.size
    prove all == done + [next] + rest.filter(line => line is :start(_) | :heat(_, _, _))
    prove all[done.size] == next
    prove draft.start is not none
    prove done.size == count + 1 and count < firing.stages.size
    prove top == firing.stages[count].top
    prove all[count] == done[count]
    prove draft.reached() == firing.stages[count].bottom
  }
}
