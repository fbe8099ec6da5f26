// The pedals, with what they're tuned to above them and what can be done with that below.
import icons { Icon }
import ./kept_height { kept_height }
import ./options { Options }
import ./pedalboard { Pedalboard }
import ./verdict { Verdict }
import ../rules/pedaling { Change }
import ../state/player
import ../state/sketchbook

pub view PedalPanel() {
  // What's above and below the pedals changes with the tuning, and mustn't shift them under a
  // pointer. So it has the same room until that's lifted, and no less until the next chord.
  var pointers = Set<Int>()
  live needs_room = not @pointers.is_empty() or player.change is none
  live panel_height = kept_height("#pedals", @needs_room)
  live above_height = kept_height("#above-pedals", @needs_room)

  fn press(pointer: Int) {
    @panel_height.keep()
    @above_height.keep()
    @pointers.add(pointer)
  }

  <section
    class="panel"
    class.pressed={not @pointers.is_empty()}
    id="pedals"
    aria-label="Pedals"
    style.--kept-height="{@panel_height.pixels}px"
  >
    <div id="above-pedals" style.--kept-height="{@above_height.pixels}px"><Verdict/></div>
    <Pedalboard
      on.pointerdown={press(event.id)}
      on.pointerup={_ = @pointers.swap_remove(event.id)}
      on.pointerleave={_ = @pointers.swap_remove(event.id)}
    />
    <div class="row">
      <button
        class="small ghost"
        disabled={player.change is none}
        on.click={if player.change is some(change) { player.perform(:change(change)) }}
      >
        <Icon name={icons.footprints}/>
        <span>"Replay"<span class="wide-only">" footwork"</span></span>
      </button>
      if player.change is some(change) { <OtherSettings change={change}/> }
      <button class="small end" on.click={sketchbook.keep()}>
        <Icon name={icons.plus}/><span>"Keep"<span class="wide-only">" in sketch"</span></span>
      </button>
    </div>
  </section>
}

view OtherSettings(change: Change) {
  // The list keeps the change that it was opened for, even if the harp moves on behind it.
  var listed: Change? = none
  live count = change.to.options(change.from).size
  live fuller = change.to.fuller(change.from)

  if @count > 1 {
    <button class="small ghost" on.click={@listed = change}>
      <Icon name={icons.layout_grid}/>"{@count} settings"
    </button>
  }
  if @fuller is some(to) {
    added = change.to.left_out().filter(tone => not to.left_out().has(tone))
    <button
      class="small"
      data-tip="Spend more moves to sound more of the chord."
      on.click={player.perform(:change(Change { from: change.from, to }))}
    >
      "Add {added.map(tone => tone.label).join(" ")}"
    </button>
  }
  if @listed is some(listed) { <Options change={listed} on.close={@listed = none}/> }
}
