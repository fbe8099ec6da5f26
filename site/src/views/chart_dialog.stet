// The sketch as a part for a harpist, to read or to copy.
import extra/code_view
import widgets/dialog
import ../rules/chart
import ../state/sketchbook

pub view ChartDialog(on.close) {
  live text = chart.text(sketchbook.current.cards.map(card => card.tuning))

  <dialog.Dialog class="chart" aria-labelledby="chart-title" on.close={on.close()}>
    <div class="stack">
      <h2 id="chart-title">"Pedal chart"</h2>
      <code_view.Code text={@text} line_numbers={false} wrap={true}/>
    </div>
    <footer><button on.click={on.close()}>"Close"</button></footer>
  </dialog.Dialog>
}
