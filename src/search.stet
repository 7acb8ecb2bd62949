// Adjusts tilts one at a time, until no antenna can do better by itself.
import ./packed { Packed }
import ./scene { Scene }
import ./shortlist
import ./tally { Score, Tally }
import ./tilts { Tilt }

// `score` is the whole town's, after the change.
pub data Change { antenna: Size, from: Tilt, to: Tilt, score: Score }

pub type Plan {
  pub readonly first_tilts: List<Tilt>,
  pub readonly first_score: Score,
  pub readonly changes: List<Change>,
  pub readonly tilts: List<Tilt>,
  pub readonly score: Score,
}
  // Each change serves more people than were served just before it, and covers every required
  // place.
  claim every i, change in @changes {
    change.score.required_missed == 0
      and change.score.people_served > score_after(@first_score, @changes, i).people_served
  }
  claim @score == score_after(@first_score, @changes, @changes.size)

  // No tilt moves except by one of those changes, or leaves the range that it started in.
  claim @tilts.size == @first_tilts.size
  claim every i, tilt in @tilts { replayed(@first_tilts, @changes, i) == tilt }
  claim every i, tilt in @tilts { tilt.range == @first_tilts[i].range }

  // However the search goes, it never leaves the town worse off.
  claim @changes.is_empty() or @score.people_served > @first_score.people_served
  claim @score.required_missed == 0 or @score == @first_score

spec fn score_after(first_score: Score, changes: [Change], count: Int) -> Score {
  if 1 <= count <= changes.size { changes[count - 1].score } else { first_score }
}

// The tilt that `changes` leave an antenna with.
spec fn replayed(start: [Tilt], changes: [Change], antenna: Int) -> Tilt? {
  last = changes.last() else return start.get(antenna)
  if last.antenna == antenna {
    last.to
  } else {
    replayed(start, changes[..changes.size - 1], antenna)
  }
}

fn is_acceptable(now: Score, proposed: Score) -> Bool {
  proposed.people_served > now.people_served and proposed.required_missed == 0
}

// Returns the position of the acceptable choice that serves the most people. A tie goes to the
// smallest turn from `current`, and then to the choice that comes first.
fn best_choice(now: Score, current: Tilt, choices: [Tilt], scores: [Score]) -> Size? {
  require scores.size == choices.size
  claim (result is none) == every score in scores { not is_acceptable(now, score) }
  claim if result is some(best) {
    best < scores.size and is_acceptable(now, scores[best]) and every score in scores {
      if is_acceptable(now, score) { score.people_served <= scores[best].people_served }
    }
  }

  var best: Size? = none
  for i, score in scores {
    if not is_acceptable(now, score) { continue }
    if best is some(held) {
      if score.people_served < scores[held].people_served { continue }
      is_tie = score.people_served == scores[held].people_served
      if is_tie and current.distance_to(choices[i]) >= current.distance_to(choices[held]) {
        continue
      }
    }

    best = i
  }

  best
}

// Turns the antenna to its best acceptable tilt, and returns whether there was one.
fn Plan.improve(edit self, edit tally: Tally, antenna: Size) -> Bool {
  from = @tilts[antenna]
  all_choices = from.choices().filter(tilt => tilt != from)
  trials = shortlist.of(tally, antenna, all_choices, @score)
  choices = trials.map(trial => all_choices[trial.choice])
  scores = trials.map(trial => trial.score)
  best = best_choice(@score, from, choices, scores) else return false

  change = Change { antenna, from, to: choices[best], score: scores[best] }
  tally.turn(antenna, change.to)
  @tilts[antenna] = change.to
  @score = change.score
  @changes.push(change)
  true
}

pub fn plan(scene: Scene, people: Packed, cores: Int = 1) -> Plan {
  // Each antenna ends at a whole step within its own range.
  claim result.tilts.size == scene.antennas.size
  claim every i, tilt in result.tilts { scene.antennas[i].tilt.range.allows(tilt.degrees) }
  claim result.first_tilts == scene.starting_tilts()

  var tally = Tally(scene, people, cores)
  score = tally.score()
  start = scene.starting_tilts()
  var plan = Plan { first_tilts: start, first_score: score, changes: [], tilts: start, score }

  // `settled` counts the antennas in a row that are at their best, given the others.
  var antenna: Size = 0, settled = 0
  while settled < scene.antennas.size {
    settled = if plan.improve(edit tally, antenna) { 1 } else { settled + 1 }
    antenna = (antenna + 1) % scene.antennas.size
  }

  plan
}
