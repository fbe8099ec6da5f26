// Shares a change of setting between the player's two feet.
import ./pedals { Foot, Letter, Note, Setting }

// What the feet do at one time. Each can move one of the pedals on its own side.
pub data Step { left: Note?, right: Note? }

pub fn Step.works(self, letter: Letter) -> Bool {
  @left?.letter == letter or @right?.letter == letter
}

pub fn Step.taken_from(self, setting: Setting) -> Setting {
  halfway = if @left is some(note) { setting.moved_to(note) } else { setting }
  if @right is some(note) { halfway.moved_to(note) } else { halfway }
}

// Each foot works across its pedals from left to right, so it never doubles back.
pub fn steps(from: Setting, to: Setting) -> List<Step> {
  claim reached_by(result, from) == to
  claim result.sum(move_count) == from.moves_to(to)
  claim every step in result { keeps_to_sides(step) }
  claim terminates

  var found = List<Step>(), now = from
  while now != to {
    decreases now.moves_to(to)
    invariant reached_by(found, from) == now
    invariant found.sum(move_count) + now.moves_to(to) == from.moves_to(to)

    step = next_step(now, to)
    found.push(step)
    now = step.taken_from(now)
  }

  found
}

fn next_step(now: Setting, to: Setting) -> Step {
  claim keeps_to_sides(result)
  claim result.taken_from(now).moves_to(to) == now.moves_to(to) - move_count(result)

  Step { left: next_move(:left, now, to), right: next_move(:right, now, to) }
}

fn next_move(foot: Foot, now: Setting, to: Setting) -> Note? {
  pedals.pedal_order
    .first_where(letter => letter.foot == foot and now.notch(letter) != to.notch(letter))
    .map(letter => to.note(letter))
}

spec fn reached_by(taken: [Step], from: Setting) -> Setting {
  last = taken.last() else return from
  last.taken_from(reached_by(taken[..taken.size - 1], from))
}

spec fn move_count(step: Step) -> Int {
  (if step.left is none { 0 } else { 1 }) + (if step.right is none { 0 } else { 1 })
}

spec fn keeps_to_sides(step: Step) -> Bool {
  (step.left?.letter is none | some(:d | :c | :b))
    and (step.right?.letter is none | some(:e | :f | :g | :a))
}
