// Knocks in the picture: a bulge that runs along a pipe, and a flash where it bangs.
import ../drawing/bangs { size_of }
import ../rules/bathroom { Bang, Struck }
import ../rules/echo { Heading }
import ../rules/lane { heft }
import ../rules/layout
import ../rules/plumbing { Length, Pipe }
import ../state/clock
import ../state/room

// Each bulge is one round dash of the pipe's own path, so it follows the loops.
pub view Bulges(pipe: Pipe, path: Str) {
  live pulses = room.bathroom.knocks.in_pipe(pipe)
  live length = room.bathroom.pipework.length(pipe)

  for i, (pulse, due_in) in @pulses key i {
    <path
      class="bulge"
      d={path}
      pathLength="100"
      stroke-width={9.0 + 22.0 * heft(pulse.strength)}
      stroke-dashoffset={-percent_along(pulse.heading, F64(due_in) - clock.phase, @length)}
    />
  }
}

// If the pipe has just been shortened, a pulse may have longer to go than the pipe takes. It then
// waits at its start.
fn percent_along(heading: Heading, ticks_left: F64, length: Length) -> F64 {
  to_go = min(100.0 * ticks_left / F64(length), 99.9)
  if heading == :outward { 100.0 - to_go } else { to_go }
}

expect percent_along(:outward, 1.0, 4) == 75.0 and percent_along(:streetward, 1.0, 4) == 25.0

table word_for(struck: Struck) -> Str {
  :snapped_tap => "BANG!"
  :shut_tap    => "knock"
  :bend        => "clang"
  :dead_end    => "thunk"
  :boiler      => "bong"
}

pub view Flashes() {
  for played in clock.recent {
    for i, bang in played.beat.bangs key i { <Flash bang={bang}/> }
  }
}

view Flash(bang: Bang) {
  live at = layout.end_of(bang.fitting)
  live size = size_of(bang)

  <g class="flash at-{bang.fitting.name}" transform="translate({@at.x} {@at.y})">
    <circle r={20.0 + 36.0 * @size} pathLength="20" stroke-width={4.0 + 18.0 * @size}/>
    if @size > 0.28 {
      <text y={if @at.y < 100 { 56 } else { -34 }} font-size={14.0 + 22.0 * @size}>
        {word_for(bang.struck)}
      </text>
    }
  </g>
}
