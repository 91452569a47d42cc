// The pipes in the picture, and the fittings that join them.
import ../drawing/pipe_paths { placement, span_of, winding }
import ../rules/layout
import ../rules/plumbing { Pipe }
import ../state/room
import ./knocks { Bulges }
import ./toolbox

pub view Pipes() {
  <defs>
    <pattern id="sock" width="12" height="12" patternUnits="userSpaceOnUse">
      <rect width="12" height="12" fill="#f6eed9"/>
      <rect width="6" height="12" fill="#d8433f"/>
    </pattern>
    <pattern id="towel" width="14" height="14" patternUnits="userSpaceOnUse">
      <rect width="14" height="14" fill="#f3b6cf"/>
      <path d="M 0 7 H 14 M 7 0 V 14" stroke="#fff" stroke-width="4" opacity="0.6"/>
    </pattern>
  </defs>
  for pipe in Pipe.all { <PipeRun pipe={pipe}/> }
  for pipe in Pipe.all { <Fitting pipe={pipe}/> }
}

fn is_hot(pipe: Pipe) -> Bool {
  feeder = pipe.feeder() else return false
  feeder == :boiler_feed or is_hot(feeder)
}

view PipeRun(pipe: Pipe) {
  live path = winding(span_of(pipe), room.bathroom.pipework.length(pipe))
  live flow = room.flows.through(pipe)
  live cushion = room.bathroom.pipework.cushion(pipe)

  <g
    class="pipe pipe-{pipe.name}"
    role="presentation"
    class.hot={is_hot(pipe)}
    class.chosen={pipe == toolbox.chosen}
    transform={placement(pipe)}
    on.click={toolbox.choose(pipe)}
  >
    <path class="halo" d={@path}/>
    if @cushion == :loose { <Rattle span={span_of(pipe)}/> }
    <path class="outline" d={@path}/>
    <path class="metal" d={@path}/>
    if @flow > 0 {
      <path class="water" d={@path} stroke-width={min(1.5 + F64(@flow) / 250.0, 5.0)}/>
    }
    if @cushion is :sock | :towel {
      <g class="cushion {@cushion.name}">
        <path class="hem" d={@path} pathLength="100"/>
        <path class="cloth" d={@path} pathLength="100"/>
      </g>
    }
    <Bulges pipe={pipe} path={@path}/>
  </g>
}

// A loose pipe is drawn shaking, in lines that show even while nothing moves.
view Rattle(span: F64) {
  count = (span / 200.0).ceil().to_int() else panic("a span is finite")
  lines =
    "M -30 -27 q 30 -11 60 0 M -18 -38 q 18 -6 36 0 M -30 27 q 30 11 60 0 M -18 38 q 18 6 36 0"

  <g class="loose">
    for at in 0..count {
      <g transform="translate({span * (F64(at) + 0.5) / F64(count)} 0)">
        <path class="shake-edge" d={lines}/>
        <path class="shake" d={lines}/>
      </g>
    }
  </g>
}

view Fitting(pipe: Pipe) {
  live at = layout.end_of(pipe)

  <g class="fitting" transform="translate({@at.x} {@at.y})">
    match pipe.end {
      :tee(_, _) if pipe == :boiler_feed => <rect
        class="brass"
        x="-13"
        y="-8"
        width="26"
        height="11"
        rx="3"
      />
      :tee(_, _) => <rect class="brass" x="-11" y="-11" width="22" height="22" rx="4"/>
      :bend(_) => {
        <circle class="brass" r="13"/>
        <circle class="bolt" r="4"/>
      }
      :dead_end => {
        <path class="cork" d="M -7 0 L -11 24 H 11 L 7 0 Z"/>
        <rect class="brass" x="-12" y="-6" width="24" height="11" rx="3"/>
      }
      :tap(_) => {}
    }
  </g>
}
