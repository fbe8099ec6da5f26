// The sketch as a part for a harpist, to read or to copy.
import extra/code_view
import extra/viewer_parts
import widgets/dialog
import ../rules/chart
import ../state/sketchbook

pub view ChartDialog(on.close) {
  live text = chart.text(sketchbook.current.cards.map(card => card.tuning))

  <dialog.Dialog class="chart" aria-labelledby="chart-title" on.close={on.close()}>
    <div class="stack">
      <h2 id="chart-title">"Pedal chart"</h2>
      // code_view.Code would always name its button "Copy code".
      <viewer_parts.Frame>
        <viewer_parts.Bar class="chart-bar">
          <viewer_parts.CopyButton text={() => @text} label="Copy chart" is_short={true}/>
        </viewer_parts.Bar>
        <code_view.Lines text={@text} title="Pedal chart" line_numbers={false} wrap={true}/>
      </viewer_parts.Frame>
    </div>
    <footer><button on.click={on.close()}>"Close"</button></footer>
  </dialog.Dialog>
}
