// The buttons under the harp.
import icons { Icon }
import ./help { Help }
import ../state/hands
import ../state/player

pub view Toolbar() {
  var shows_help = false

  <div class="toolbar">
    <div class="segmented" role="group" aria-label="Touch the strings with">
      <button aria-pressed={not hands.uses_palm} on.click={hands.set_uses_palm(false)}>
        <Icon name={icons.pointer}/>"Finger"
      </button>
      <button
        aria-pressed={hands.uses_palm}
        data-tip="Damps the strings that it touches. Or drag with Shift or the right button."
        on.click={hands.set_uses_palm(true)}
      >
        <Icon name={icons.hand}/>"Palm"
      </button>
    </div>
    <button
      data-tip="Play a falling glissando"
      data-tip-keys=","
      on.click={player.perform(:glissando(:down))}
    >
      <Icon name={icons.trending_down}/><span class="words">"Sweep down"</span>
    </button>
    <button
      data-tip="Play a rising glissando"
      data-tip-keys="."
      on.click={player.perform(:glissando(:up))}
    >
      <Icon name={icons.trending_up}/><span class="words">"Sweep up"</span>
    </button>
    <button data-tip="Silence every string" data-tip-keys="Esc" on.click={player.damp_all()}>
      <Icon name={icons.volume_x}/><span class="words">"Damp all"</span>
    </button>
    <button
      class="ghost icon"
      aria-label="How to play"
      data-tip="How to play"
      on.click={@shows_help = true}
    >
      <Icon name={icons.circle_question_mark}/>
    </button>
  </div>
  if @shows_help { <Help on.close={@shows_help = false}/> }
}
