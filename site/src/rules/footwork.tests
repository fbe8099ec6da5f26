import ./helpers { setting }

fn written(from: Setting, to: Setting) -> List<Text> {
  steps(from, to)
    .map(step => "{step.left?.signed_label() else "-"} {step.right?.signed_label() else "-"}")
}

test "both feet work at once, until one has nothing left to do" {
  expect written(Setting {}, setting("D♯ B♯ E♭ F♯ G♭")) == ["D♯ E♭", "B♯ F♯", "- G♭"]
  expect written(setting("C♭ B♭"), setting("C♯")) == ["C♯ -", "B♮ -"]
}

test "pedals that are already set take no steps" (same: Setting) { expect steps(same, same) == [] }

test "a change takes as many steps as the busier foot has moves" (from: Setting, to: Setting) {
  left = [1, 0, 6].count(place => from.notches[place] != to.notches[place])
  right = [2, 3, 4, 5].count(place => from.notches[place] != to.notches[place])
  expect steps(from, to).size == max(left, right)
}
