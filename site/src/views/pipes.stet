// The pipes in the picture, and the fittings that join them.
import ../player
import ../rules/plumbing { Pipe }
import ./knocks { Bulges }
import ../rules/layout

pub view Pipes() {
  for pipe in Pipe.all { <PipeRun pipe={pipe}/> }
  for pipe in Pipe.all { <Fitting pipe={pipe}/> }
}

fn is_hot(pipe: Pipe) -> Bool {
  feeder = pipe.feeder() else return false
  feeder == :boiler_feed or is_hot(feeder)
}

view PipeRun(pipe: Pipe) {
  live path = layout.winding(layout.span(pipe), player.room.pipework.length(pipe))
  live flow = player.flows.through(pipe)

  <g class="pipe pipe-{pipe.name}" class.hot={is_hot(pipe)} transform={layout.placement(pipe)}>
    <path class="outline" d={@path}/>
    <path class="metal" d={@path}/>
    if @flow > 0 {
      <path class="water" d={@path} stroke-width={min(1.5 + F64(@flow) / 250.0, 5.0)}/>
    }
    <Bulges pipe={pipe} path={@path}/>
  </g>
}

view Fitting(pipe: Pipe) {
  live at = layout.end_of(pipe)

  <g class="fitting" transform="translate({@at.x} {@at.y})">
    match pipe.end {
      :tee(_, _) if pipe == :boiler_feed => <rect
        class="brass"
        x="-13"
        y="-8"
        width="26"
        height="11"
        rx="3"
      />
      :tee(_, _) => <rect class="brass" x="-11" y="-11" width="22" height="22" rx="4"/>
      :bend(_) => {
        <circle class="brass" r="13"/>
        <circle class="bolt" r="4"/>
      }
      :dead_end => {
        <path class="cork" d="M -7 0 L -11 24 H 11 L 7 0 Z"/>
        <rect class="brass" x="-12" y="-6" width="24" height="11" rx="3"/>
      }
      :tap(_) => {}
    }
  </g>
}
