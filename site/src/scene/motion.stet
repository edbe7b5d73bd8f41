// Fills in the moments between one board of a walk and the next.
import math { pi }
import ../rules/field { Height, highest, lowest }
import ../rules/grid { Spot }
import ../rules/walk { Board, Walk }

// Time is counted in beats. The spring turns over in one, and its head lands partway through.
pub const landing_beat = 0.42
const rebound_beats = 0.8

// One step of the spring, caught at some beat.
pub data Stride { before: Board, after: Board, beat: F64 = 0.0 }

pub fn Stride.standing(board: Board) -> Stride { Stride { before: board, after: board } }

pub fn Stride.is_rebound(self) -> Bool { @after.height() > @before.height() }

fn Stride.landing_height(self) -> Height { @before.field.steps[@after.spring].height }

fn Stride.beats(self) -> F64 {
  if @is_rebound() { 1.0 + rebound_beats } else { 1.0 }
}

// How far through its rebound the piston is, from 0 to 1.
pub fn Stride.rebound(self) -> F64 { (@beat - 1.0).clamp(0.0, rebound_beats) / rebound_beats }

// How far through sinking the piston is, from 0 to 1.
pub fn Stride.press(self) -> F64 {
  ((@beat - landing_beat) / (1.0 - landing_beat)).clamp(0.0, 1.0)
}

// How brightly the pair that's moving is lit, from 0 to 1.
pub fn Stride.glow(self) -> F64 {
  (pi * max(0.0, @beat - landing_beat) / (@beats() - landing_beat)).sin()
}

// The two pistons of a pair mirror each other all the way, so they add up to seven in every frame.
pub fn Stride.height_at(self, spot: Spot) -> F64 {
  (from, to) = (F64(@before.field.steps[spot].height), F64(@after.field.steps[spot].height))
  from + (to - from) * @travel()
}

// Before a rebound, the piston is pressed a little way into the floor. Then it overshoots the top.
fn Stride.travel(self) -> F64 {
  if not @is_rebound() { return ease(@press()) }
  dip = -0.45 / F64(highest - lowest) * ease(@press())
  left = 1.0 - @rebound()
  dip + (1.0 - dip) * (1.0 - 2.6 * left.powi(3) + 1.6 * left.powi(2))
}

pub fn ease(share: F64) -> F64 { (1.0 - (pi * share.clamp(0.0, 1.0)).cos()) / 2.0 }

// A walk that's being shown.
pub type Playback { pub readonly walk: Walk, pub readonly steps_done: Int, beat: F64 }
  claim 0 <= @steps_done < @walk.boards.size

pub fn Playback.new(take walk: Walk) -> Playback {
  claim identical(result.walk, walk) and result.steps_done == 0

  Playback { walk, steps_done: 0, beat: 0.0 }
}

pub fn Playback.is_over(self) -> Bool {
  claim result == (@steps_done == @walk.boards.size - 1)

  @steps_done >= @walk.step_count()
}

pub fn Playback.stride(self) -> Stride {
  // What's shown is always a step that the walk really took, or the board that it ended on.
  claim identical(result.before, @walk.boards[@steps_done])
  claim identical(result.after, @walk.boards.get(@steps_done + 1) else result.before)

  if @is_over() { return Stride.standing(@walk.last()) }
  Stride { before: @walk.boards[@steps_done], after: @walk.boards[@steps_done + 1], beat: @beat }
}

// The spring gathers pace, so that a long walk doesn't drag.
fn Playback.seconds_per_beat(self) -> F64 { max(0.36, 0.62 - 0.035 * F64(@steps_done)) }

// Something that can be heard.
pub type Cue = landing(Height) | rebound

// Returns what has happened in that time.
pub fn Playback.advance(edit self, seconds: F64) -> ignorable List<Cue> {
  claim identical(@walk, old @walk) and @steps_done >= old @steps_done

  var cues = List<Cue>(), beat = @beat + seconds / @seconds_per_beat()
  while not @is_over() {
    stride = @stride()
    if @beat < landing_beat <= beat { cues.push(:landing(stride.landing_height())) }
    if stride.is_rebound() and @beat < 1.0 <= beat { cues.push(:rebound) }
    if beat < stride.beats() { break }
    beat -= stride.beats()
    @steps_done += 1
    @beat = 0.0
  }

  @beat = beat
  cues
}
