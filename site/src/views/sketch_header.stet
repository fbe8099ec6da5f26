// The sketch's title, its total of moves, and the buttons that act on all of it.
import icons { Icon }
import ./chart_dialog { ChartDialog }
import ../rules/transposing { Direction }
import ../state/player
import ../state/sketchbook

pub view SketchHeader(on.transpose: Direction) {
  live cards = sketchbook.current.cards

  <header>
    <h2>"Your sketch"</h2>
    if not @cards.is_empty() {
      <span class="total muted">{sketchbook.current.total_moves().with_noun("move", "moves")}</span>
    }
    <div class="buttons">
      if not @cards.is_empty() { <PlanningButtons on.transpose={on.transpose(value)}/> }
      <button
        class="small ghost"
        disabled={@cards.is_empty()}
        on.click={sketchbook.remove(@cards, "Sketch cleared")}
      >
        "Clear"
      </button>
      <button
        class="small primary play"
        disabled={@cards.is_empty()}
        on.click={
          if player.playing is none { player.perform(:sketch(@cards)) } else { player.damp_all() }
        }
      >
        if player.playing is none {
          <Icon name={icons.play}/>"Play"
        } else {
          <Icon name={icons.square}/>"Stop"
        }
      </button>
    </div>
  </header>
}

view PlanningButtons(on.transpose: Direction) {
  var shows_chart = false

  <button
    class="small"
    data-tip="Choose every card's pedals, for the fewest moves in all."
    on.click={sketchbook.plan()}
  >
    "Plan"
  </button>
  for direction in Direction.all {
    <button
      class="small icon"
      aria-label="Transpose {direction.name}"
      data-tip="Transpose {direction.name} a semitone"
      on.click={on.transpose(direction)}
    >
      <Icon name={if direction == :up { icons.arrow_up } else { icons.arrow_down }}/>
    </button>
  }
  <button class="small ghost" on.click={@shows_chart = true}>"Chart"</button>
  if @shows_chart { <ChartDialog on.close={@shows_chart = false}/> }
}
