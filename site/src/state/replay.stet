// Plays the chosen shape's instances, one after another.
import ../drawing/clip { Clip }
import ./motion
import ./on_show
import ./sorting
import ./team

pub var position = 0
pub var is_playing = false
var elapsed = 0.0
var is_animated = true

pub live instances = sorting.chosen_row?.instances else []

pub live showing = @instances.get(@position).map(instance => {
  Clip(instance, on_show.possessions[instance.possession], team.lineup)
})

live length = @showing?.length() else 0.0

// Without motion, each clip is a still picture of its end.
pub live time = if @is_animated { @elapsed } else { @length }
pub live is_over = @position == @instances.size - 1 and @elapsed >= @length

task start_over_on_change {
  restart on @instances

  @is_animated = motion.is_welcome()
  @is_playing = not @instances.is_empty()
  go_to(0)
}

task play {
  run while @is_playing

  var frames = motion.Frames {}
  while not @is_over {
    if @elapsed >= @length { go_to(@position + 1) }
    seconds = await frames.next()
    @elapsed += seconds
  }

  @is_playing = false
}

// While the replay is paused, this shows the whole instance, and not its empty first frame.
pub fn go_to(wanted: Int) {
  if not (0 <= wanted < @instances.size) { return }
  @position = wanted
  @elapsed = if @is_playing { 0.0 } else { @length }
}

pub fn pause() { @is_playing = false }

pub fn resume() {
  @is_playing = true
  if @elapsed >= @length {
    go_to(if @is_over { 0 } else { @position })
  }
}
