// How a Draft follows the lines of a file.
part of glass

spec fn Draft.accepts(self, line: Line) -> Bool {
  match line {
    :blank => true
    :scale(_) => @scale is none
    :reference(_) => @reference is none
    :hold(_) => @hold is none
    :anneal(_) => @anneal is none
    :cool(bottom, _) => @reached() is some(top) and bottom < top
    :mistake => false
  }
}

spec fn Draft.reached(self) -> Temperature? { @stages.last()?.bottom else @anneal }

// It's `before` with what this line says, and nothing else.
spec fn Draft.follows(self, before: Draft, line: Line) -> Bool {
  @scale == (if line is :scale(scale) { some(scale) } else { before.scale })
    and @reference
      == (if line is :reference(reference) { some(reference) } else { before.reference })
    and @hold == (if line is :hold(hold) { some(hold) } else { before.hold })
    and @anneal == (if line is :anneal(anneal) { some(anneal) } else { before.anneal })
    and if line is :cool(bottom, rate) {
      @stages.size == before.stages.size + 1
        and @stages[..before.stages.size] == before.stages
        and @stages.last() is some(last)
        and before.reached() == last.top
        and last.bottom == bottom
        and last.rate == rate
    } else {
      @stages == before.stages
    }
}

spec fn Draft.has_read(self, lines: [Line]) -> Bool {
  not lines.has(:mistake)
    and lines.filter(line => line is :scale(_))
      == (if @scale is some(scale) { [:scale(scale)] } else { [] })
    and lines.filter(line => line is :reference(_))
      == (if @reference is some(reference) { [:reference(reference)] } else { [] })
    and lines.filter(line => line is :hold(_))
      == (if @hold is some(hold) { [:hold(hold)] } else { [] })
    and lines.filter(line => line is :anneal(_) | :cool(_, _))
      == (if @anneal is some(anneal) { [:anneal(anneal)] } else { [] })
        + @stages.map(stage => Line.cool(stage.bottom, stage.rate))
    and (@stages.size == 0 or @anneal == @stages[0].top)
}

// Each kind of line that has been read, with the next line, is the start of all the lines of that
// kind. So the next line isn't a repeat, and if it's a stage, it's the glass's next one.
proof fn good_line_is_accepted(draft: Draft, file: [Str], index: Int, glass: Glass) {
  require 0 <= index < file.size, describes(file, glass), draft.has_read(file[..index].map(meaning))

  claim draft.accepts(meaning(file[index]))

  spec read = file[..index].map(meaning)
  spec next = meaning(file[index])
  spec rest = file[index + 1..].map(meaning)
  prove file.map(meaning) == read + [next] + rest
  filter_join(read + [next], rest, line => line is :scale(_))
  filter_join(read + [next], rest, line => line is :reference(_))
  filter_join(read + [next], rest, line => line is :hold(_))
  filter_join(read + [next], rest, line => line is :anneal(_) | :cool(_, _))
  if next is :cool(bottom, _) {
    spec done = read.filter(line => line is :anneal(_) | :cool(_, _))
    spec all = file.map(meaning).filter(line => line is :anneal(_) | :cool(_, _))
    spec count = draft.stages.size
    prove all == done + [next] + rest.filter(line => line is :anneal(_) | :cool(_, _))
    prove all[done.size] == next
    prove draft.anneal is not none
    prove done.size == count + 1 and count < glass.stages.size
    prove bottom == glass.stages[count].bottom
    prove all[count] == done[count]
    prove draft.reached() == glass.stages[count].top
  }
}
