// Scores only those of an antenna's tilts that their ceilings don't rule out.
import ./tally { Faults, Score, Tally }
import ./tilts { Tilt }

// One of an antenna's choices, by its position, and the score that it would have.
pub data Trial { choice: Size, score: Score }

// A choice whose people haven't been counted yet. There are at most `ceiling` of them.
data Hope { choice: Size, ceiling: Int, faults: Faults }

// About how far a ceiling is above its score. Only speed depends on this.
const usual_overshoot = 3

// Scores some of `choices`, in their order.
pub fn of(tally: Tally, antenna: Size, choices: [Tilt], to_beat: Score) -> List<Trial> {
  claim every trial in result { is_true_trial(tally, antenna, choices, trial) }

  // A choice that improves on `to_beat` is left out only if a listed one does too, and outranks
  // it.
  claim if tally.is_sound_for(antenna) {
    every i, tilt in choices {
      if tally.score_with(antenna, tilt).improves_on(to_beat) {
        any trial in result {
          trial.choice == i
            or (trial.score.improves_on(to_beat)
              and trial.score.outranks(tally.score_with(antenna, tilt)))
        }
      }
    }
  }

  // Those that miss more places, or as many with more excess, count only if none of the better ones
  // serves more people than `to_beat`.
  var hopes = hopes_among(tally, antenna, choices, to_beat)
  while hopes.map(hope => hope.faults.missed).min() is some(fewest) {
    invariant every hope in hopes {
      is_true_hope(tally, antenna, choices, hope) and hope.faults.missed <= to_beat.faults.missed
    }

    invariant if tally.is_sound_for(antenna) {
      every i, tilt in choices {
        if tally.score_with(antenna, tilt).improves_on(to_beat) {
          any hope in hopes { hope.choice == i }
        }
      }
    }

    covering = hopes.filter(hope => hope.faults.missed == fewest)
    least = covering.map(hope => hope.faults.excess).min() else panic("one misses the fewest")
    rivals = covering.filter(hope => hope.faults.excess == least)
    trials = most_serving(tally, antenna, choices, rivals, to_beat)
    prove every trial in trials {
      trial.score.faults.missed == fewest and trial.score.faults.excess == least
    }

    if trials.any(trial => trial.score.people_served > to_beat.people_served) {
      prove if tally.is_sound_for(antenna) {
        every hope in hopes {
          score = tally.score_with(antenna, choices[hope.choice])
          if score.improves_on(to_beat) {
            any trial in trials {
              trial.choice == hope.choice
                or (trial.score.improves_on(to_beat) and trial.score.outranks(score))
            }
          }
        }
      }

      return trials.sorted_by(trial => trial.choice)
    }

    hopes.retain(hope => hope.faults.missed > fewest or hope.faults.excess > least)
  }

  []
}

// Scores at least those of `rivals` that serve the most people, if that's more than `to_beat`.
fn most_serving(
  tally: Tally,
  antenna: Size,
  choices: [Tilt],
  rivals: [Hope],
  to_beat: Score,
) -> List<Trial> {
  proved require every hope in rivals { is_true_hope(tally, antenna, choices, hope) }
  claim every trial in result {
    is_true_trial(tally, antenna, choices, trial)
      and any hope in rivals { hope.faults == trial.score.faults }
  }

  claim if tally.is_sound_for(antenna) {
    every hope in rivals {
      served = tally.score_with(antenna, choices[hope.choice]).people_served
      if served > to_beat.people_served {
        any trial in result {
          trial.choice == hope.choice or trial.score.people_served > served
        }
      }
    }
  }

  // The likeliest are scored first, since their scores usually rule the others out.
  var hopes = copy rivals, trials = List<Trial>()
  var to_match = to_beat.people_served + 1
  while hopes.map(hope => hope.ceiling).max() is some(highest) {
    invariant every hope in hopes { rivals.has(hope) }
    invariant to_match == to_beat.people_served + 1
      or any trial in trials { trial.score.people_served == to_match }
    invariant if tally.is_sound_for(antenna) {
      every rival in rivals {
        if tally.score_with(antenna, choices[rival.choice]).people_served >= to_match {
          hopes.has(rival) or any trial in trials { trial.choice == rival.choice }
        }
      }
    }

    cutoff = if trials.is_empty() { highest - usual_overshoot } else { to_match }
    scored = try_out(tally, antenna, choices, hopes.filter(hope => hope.ceiling >= cutoff))
    to_match = max(to_match, scored.map(trial => trial.score.people_served).max() else to_match)
    trials += scored
    hopes.retain(hope => to_match <= hope.ceiling < cutoff)
  }

  trials
}

// A choice that loses a required place or raises an excess is never listed, since its score would
// rule others out.
pub spec fn is_true_trial(tally: Tally, antenna: Size, choices: [Tilt], trial: Trial) -> Bool {
  trial.choice < choices.size
    and trial.score.faults.lost == 0
    and trial.score.faults.raised == 0
    and if tally.is_sound_for(antenna) {
      trial.score == tally.score_with(antenna, choices[trial.choice])
    }
}

spec fn is_true_hope(tally: Tally, antenna: Size, choices: [Tilt], hope: Hope) -> Bool {
  hope.choice < choices.size
    and hope.faults.lost == 0
    and hope.faults.raised == 0
    and if tally.is_sound_for(antenna) {
      score = tally.score_with(antenna, choices[hope.choice])
      score.people_served <= hope.ceiling and score.faults == hope.faults
    }
}

// The choices that may serve more people than `to_beat`, and that do as well by the required places
// and the limits.
fn hopes_among(tally: Tally, antenna: Size, choices: [Tilt], to_beat: Score) -> List<Hope> {
  claim every hope in result {
    is_true_hope(tally, antenna, choices, hope) and hope.faults.missed <= to_beat.faults.missed
  }

  claim if tally.is_sound_for(antenna) {
    every i, tilt in choices {
      if tally.score_with(antenna, tilt).improves_on(to_beat) {
        any hope in result { hope.choice == i }
      }
    }
  }

  ceilings = tally.ceilings(antenna, choices)
  var promising = List<Size>()
  for choice, ceiling in ceilings {
    invariant if tally.is_sound_for(antenna) {
      every i in 0..choice {
        if tally.score_with(antenna, choices[i]).improves_on(to_beat) { promising.has(i) }
      }
    }

    if ceiling > to_beat.people_served { promising.push(choice) }
  }

  if promising.is_empty() { return [] }

  faults = tally.faults_with(antenna, promising.map(choice => choices[choice]))
  var hopes = List<Hope>()
  for i, choice in promising {
    invariant every k in 0..i {
      if faults[k].lost == 0
          and faults[k].raised == 0
          and faults[k].missed <= to_beat.faults.missed {
        any hope in hopes { hope.choice == promising[k] }
      }
    }

    Faults { missed, lost, raised, .. } = faults[i]
    if lost == 0 and raised == 0 and missed <= to_beat.faults.missed {
      hopes.push(Hope { choice, ceiling: ceilings[choice], faults: faults[i] })
    }
  }

  hopes
}

fn try_out(tally: Tally, antenna: Size, choices: [Tilt], hopes: [Hope]) -> List<Trial> {
  proved require every hope in hopes { is_true_hope(tally, antenna, choices, hope) }
  claim result.size == hopes.size
  claim every i, trial in result {
    trial.choice == hopes[i].choice
      and trial.score.faults == hopes[i].faults
      and is_true_trial(tally, antenna, choices, trial)
  }

  served = tally.served_with(antenna, hopes.map(hope => choices[hope.choice]))
  List.filled_by(hopes.size, i => Trial {
    choice: hopes[i].choice,
    score: Score { people_served: served[i], faults: hopes[i].faults },
  })
}
