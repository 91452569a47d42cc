// The panel in which a pipe is lengthened, and cushioned or let loose.
import ../player
import ../rules/flow { Flows }
import ../rules/plumbing { Cushion, Pipe, longest }
import ./figures { liters }
import ./slider { Slider }

pub var chosen = Pipe.bidet

pub fn choose(pipe: Pipe) { @chosen = pipe }

pub view Toolbox() {
  live length = player.room.pipework.length(@chosen)
  live cushion = player.room.pipework.cushion(@chosen)

  <section class="panel" aria-label="Pipework">
    <h2>"Pipework"</h2>
    <p class="hint">"Click a pipe. A longer one knocks later and lower, and a loose one louder."</p>
    // keys.stet watches for the list to open too, but not every browser lets it see that.
    <select aria-label="Pipe" value={edit @chosen} on.mousedown={player.release_keys()}>
      for pipe in Pipe.all { <option value={pipe.name}>{pipe.label}</option> }
    </select>
    <label class="setting">
      "Length"
      <Slider
        min="1"
        max={longest}
        aria-label="Length"
        level={@length}
        on.set={player.set_length(@chosen, value)}
      />
      <span class="length">{@length.with_noun("tick", "ticks")}</span>
    </label>
    <div class="setting">
      "Cushion"
      <div class="segmented" role="group" aria-label="Cushion">
        for choice in Cushion.all {
          <button aria-pressed={choice == @cushion} on.click={player.set_cushion(@chosen, choice)}>
            {choice.label}
          </button>
        }
      </div>
    </div>
    <p class="hint carries">{flow_story(@chosen, player.flows)}</p>
  </section>
}

fn flow_story(pipe: Pipe, flows: Flows) -> Text {
  amount = "Carries {liters(flows.through(pipe))} L/min"
  match pipe.end {
    :tee(left, right) => "{amount}, which splits into {liters(flows.through(left))} and {liters(flows.through(right))}."
    :bend(_) => "{amount} to a bend, where knocks clang."
    :tap(_) => "{amount} to its tap."
    :dead_end => "A dead end. It carries no water, and sends knocks back."
  }
}
