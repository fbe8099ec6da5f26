import random
import ./chords { Chord, Kind }
import ./helpers { chord, setting }
import ./pedals { Notch, PitchClass }

fn demands_of(names: Str) -> List<Demand> {
  names.split(',').list().map(name => Demand.chord(chord(name).pitch_classes()))
}

fn moves_for(names: Str) -> Int { moves_through(best_plan(demands_of(names))) }

expect best_plan([]) == [] and better_plan([], []) is none

test "a glissando never runs backward, even to save a move" {
  plan = best_plan(demands_of("C major scale, F# major scale"))
  expect plan[0] == Setting {} and moves_through(plan) == 6
}

test "the first card's muffled pedals are set for what comes later" {
  plan = best_plan(demands_of("C, Cdim7"))
  expect plan[0] == setting("D♯ B♯ F♭") and moves_through(plan) == 3
}

test "B♯ and C♭ stay where they were if they're muffled" {
  crossed = setting("B♯ C♭")
  expect best_plan([Demand.fixed(crossed)] + demands_of("D"))[1] == setting("B♯ C♭ F♯ G♭")
}

test "eight chords take 19 moves, and 25 rounds of them take 571" {
  set_time_limit(2m)
  names = "Cm7, F7, Bbmaj7, Ebmaj7, Am7b5, D7, Gm, G7"
  expect moves_for(names) == 19
  expect moves_for(List.filled(25, names).join(",")) == 571
}

// The model below goes by README.md's rules for Plan, and tries every plan. It shares no code with
// the planner. A setting is each string's shift, from C to B.
type Shifts = List<Int>

const open_strings: List<Int> = [0, 2, 4, 5, 7, 9, 11]

const all_shifts: List<Shifts> =
  List.filled_by(2187, number => { List.filled_by(7, string => number / 3.pow(string) % 3 - 1) })

fn shifts_of(pedal_setting: Setting) -> Shifts { pedal_setting.notches.map(notch => notch.shift) }

fn rings(string: Int, shift: Int, tones: [PitchClass]) -> Bool {
  tones.any(tone => tone == (open_strings[string] + shift + 12) % 12)
}

fn notes_sounded(shifts: [Int], tones: [PitchClass]) -> Int {
  tones.count(tone => [0, 1, 2, 3, 4, 5, 6].any(string => rings(string, shifts[string], [tone])))
}

fn model_choices(tones: [PitchClass]) -> List<Shifts> {
  most = all_shifts.map(shifts => notes_sounded(shifts, tones)).max()
  all_shifts.filter(shifts => {
    for string, shift in shifts {
      next = (string + 1) % 7
      if not rings(string, shift, tones) {
        if [-1, 0, 1].any(other => rings(string, other, tones)) { return false }
      } else if string is 2 | 6 and shift == 1 and shifts[next] == -1 and rings(next, -1, tones) {
        return false
      }
    }

    notes_sounded(shifts, tones) == most
  })
}

fn model_plans(demands: [Demand]) -> List<List<Shifts>> {
  var plans: List<List<Shifts>> = [[]]
  for demand in demands {
    plans = match demand {
      :fixed(fixed) => plans.map(plan => plan + [shifts_of(fixed)])
      :chord(tones) => model_choices(tones).flat_map(shifts => {
        muffled = [0, 1, 2, 3, 4, 5, 6].filter(string => not rings(string, shifts[string], tones))
        plans
          .filter(
            plan => plan.is_empty() or muffled.all(at => plan[plan.size - 1][at] == shifts[at])
          )
          .map(plan => plan + [shifts])
      })
    }
  }

  plans
}

fn model_score(plan: [Shifts]) -> (Int, Int, Int) {
  var moves = 0, notches = 0, naturals = 0
  for place, shifts in plan {
    for string, shift in shifts {
      if shift == 0 { naturals += 1 }
      if place > 0 and plan[place - 1][string] != shift {
        moves += 1
        notches += (plan[place - 1][string] - shift).abs()
      }
    }
  }

  (moves, notches, -naturals)
}

fn setting_of(shifts: [Int]) -> Setting {
  var found = Setting {}
  for string, shift in shifts { found.notches[string] = Notch.all[shift + 1] }
  found
}

test "a plan is as good as any that keeps the rules, and only such a one is left alone" {
  set_time_limit(2m)
  var dice = random.new(each(0..40))
  var demands = List<Demand>()
  for _ in 0..=dice.below(5) {
    drawn = Chord { root: chords.roots[dice.below(12)], kind: Kind.all[dice.below(28)] }
    fixed = setting_of(all_shifts[dice.below(2187)])
    demands.push(if dice.below(5) == 0 { :fixed(fixed) } else { :chord(drawn.pitch_classes()) })
  }

  plans = model_plans(demands).sorted_by(plan => model_score(plan))
  best = model_score(plans[0])
  planned = best_plan(demands).map(shifts_of)
  expect plans.has(planned) and model_score(planned) == best

  // These are the first plan, the last that ties with it, the next best, and one that's been bent.
  ties = plans.count(plan => model_score(plan) == best)
  var bent = planned
  bent[dice.below(demands.size)][dice.below(7)] = dice.below(3) - 1
  for current in [plans[0], plans[ties - 1], plans[ties % plans.size], bent] {
    is_best = plans.has(current) and model_score(current) == best
    expect better_plan(current.map(shifts => setting_of(shifts)), demands)?.map(shifts_of)
      == if is_best { none } else { some(planned) }
  }
}

// Which pedals are muffled depends only on the chord, so this shows that there's always a plan.
test "every chord has a choice for each way that its muffled pedals could stand" {
  set_time_limit(2m)
  root = each(chords.roots)
  for kind in Kind.all {
    demand = Demand.chord(Chord { root, kind }.pitch_classes())
    choices = demand.choices()
    held = demand.held(choices[0])
    expect Set.of(choices.map(choice => held.map(letter => choice.notch(letter)))).size
      == 3.pow(held.size)
  }
}
