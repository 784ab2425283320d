// Turns a firing's stages into the controller's segments. A segment is a stage too, whose rate is
// rounded, and which may stand for several of the file's.
import ./controller { Controller }
import ./firing { HeatingStage }
import ./glass { Stage }
import ./merging
import ./piece { Piece }
import ./ramps { Ramp }
import ./units { Temperature }

// The firing's stages, each with the fastest rate of the controller's that's safe for this piece.
pub fn rounded_stages(work: Piece, kiln: Controller) -> List<HeatingStage> {
  work.heating_stages().map(stage => {
    rate = kiln.rate_at_most(work.safe_heating_units(stage)) else panic("the rates were checked")
    HeatingStage { ..stage, rate }
  })
}

// Cuts the stages after each hold. Stages may merge within one of these climbs, but not across two.
pub fn climbs(stages: [HeatingStage]) -> List<List<HeatingStage>> {
  var found = List<List<HeatingStage>>(), first = 0
  for at, stage in stages {
    if stage.hold is not none or at == stages.size - 1 {
      found.push(stages[first..=at])
      first = at + 1
    }
  }

  found
}

// Turned upside down, heating is cooling with the same order, spans and rates. So the same code
// chooses the merges for both.
pub fn as_cooling(stages: [HeatingStage]) -> List<Ramp> {
  stages.map(stage => {
    Ramp { top: mirrored(stage.bottom), bottom: mirrored(stage.top), rate: stage.rate }
  })
}

fn mirrored(temperature: Temperature) -> Temperature { 1_000_000 - temperature }

// The segments of all the climbs, once each has been merged down to its count.
pub fn merged(all_climbs: [List<HeatingStage>], counts: [Int]) -> List<HeatingStage> {
  var segments = List<HeatingStage>()
  for index, climb in all_climbs { segments += merged_climb(climb, counts[index]) }
  segments
}

fn merged_climb(climb: [HeatingStage], count: Int) -> List<HeatingStage> {
  unmerged = as_cooling(climb)
  stages = unmerged.map(ramp => Stage { top: ramp.top, bottom: ramp.bottom, rate: ramp.rate })
  last = climb[climb.size - 1]
  merging.merged_to_fit(unmerged[0].top, unmerged, count, stages).map(ramp => {
    top = mirrored(ramp.bottom)
    hold = if top == last.top { last.hold } else { none }
    HeatingStage { bottom: mirrored(ramp.top), top, rate: ramp.rate, hold }
  })
}
