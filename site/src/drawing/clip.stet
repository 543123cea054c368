// A clip is the replay of one combination: its passes, the rest of its possession, and the ending.
import ../rules/combination { Combination }
import ../rules/possession { Ending, Possession }
import ./formation { Formation }
import ./geometry { Arc, Point, arcs_through, ease, pitch_bend }

// The passes after the combination are hurried through, since they only show what it led to.
pub table Phase | seconds: F64 {
  combination   | 0.6
  follow_up     | 0.35
  strike        | 0.35
}

const seconds_before = 0.4
const seconds_after = 1.1

pub data Kick { arc: Arc, phase: Phase, start: F64 }

// How much of its way the ball has gone at this time in the clip, from 0 to 1.
pub fn Kick.traveled(self, time: F64) -> F64 { ease((time - @start) / @phase.seconds) }

pub data Clip { instance: Combination, whole: Possession, kicks: List<Kick>, ends_at: F64 }

table target(ending: Ending) -> Point? {
  :goal => Point(340.0, 22.0)
  :shot => Point(340.0, 44.0)
  :loss => none
}

pub fn Clip.new(instance: Combination, whole: Possession, lineup: Formation) -> Clip {
  var clip = Clip { instance, whole, kicks: [], ends_at: seconds_before }
  stops = lineup.spots_of(whole.shirts[instance.start..])
  for index, arc in arcs_through(stops, pitch_bend) {
    clip.add(arc, if index < instance.shirts.size - 1 { :combination } else { :follow_up })
  }

  if target(whole.ending) is some(goal) {
    clip.add(Arc { from: stops[stops.size - 1], to: goal, bend: -0.08 }, :strike)
  }

  clip
}

fn Clip.add(edit self, arc: Arc, phase: Phase) {
  @kicks.push(Kick { arc, phase, start: @ends_at })
  @ends_at += phase.seconds
}

// This includes a pause in which to take in the ending.
pub fn Clip.length(self) -> F64 { @ends_at + seconds_after }

pub fn Clip.ball(self, time: F64) -> Point {
  kick = @kicks.last_where(kick => kick.start <= time) else @kicks[0]
  kick.arc.at(kick.traveled(time))
}
