// The panel in which a pipe is lengthened, and cushioned or let loose.
import ../rules/flow { Flows }
import ../rules/plumbing { Cushion, Pipe, longest }
import ../state/keys
import ../state/room
import ./figures { liters }
import ./slider { Slider }

pub var chosen = Pipe.bidet

pub fn choose(pipe: Pipe) { @chosen = pipe }

pub view Toolbox() {
  live length = room.bathroom.pipework.length(@chosen)
  live cushion = room.bathroom.pipework.cushion(@chosen)

  <section class="panel" aria-label="Pipework">
    <h2>"Pipework"</h2>
    <p class="hint">"Click a pipe. A longer one knocks later and lower, and a loose one louder."</p>
    <select aria-label="Pipe" value={edit @chosen} on.mousedown={keys.notice_list_opening()}>
      for pipe in Pipe.all { <option value={pipe.name}>{pipe.label}</option> }
    </select>
    <label class="setting">
      "Length"
      <Slider
        min="1"
        max={longest}
        aria-label="Length"
        level={@length}
        on.set={room.set_length(@chosen, value)}
      />
      <span class="length">{@length.with_noun("tick", "ticks")}</span>
    </label>
    <div class="setting">
      "Cushion"
      <div class="segmented" role="group" aria-label="Cushion">
        for choice in Cushion.all {
          <button aria-pressed={choice == @cushion} on.click={room.set_cushion(@chosen, choice)}>
            {choice.label}
          </button>
        }
      </div>
    </div>
    <p class="hint carries">{flow_story(@chosen, room.flows)}</p>
  </section>
}

fn flow_story(pipe: Pipe, flows: Flows) -> Text {
  amount = "Carries {liters(flows.through(pipe))} L/min"
  match pipe.end {
    :tee(left, right) => "{amount}, which splits into {liters(flows.through(left))} and {liters(flows.through(right))}."
    :bend(_) => "{amount} to a bend, where knocks clang."
    :tap(_) => "{amount} to its tap."
    :dead_end => "A dead end. It carries no water, and sends knocks back."
  }
}
