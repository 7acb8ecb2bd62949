// Adjusts tilts one at a time, until no antenna can do better by itself.
import ./packed { Packed }
import ./scene { Scene }
import ./shortlist
import ./spill { Excess, keeps_limits }
import ./tally { Faults, Score, Tally }
import ./tilts { Tilt }

// `score` is the whole town's, after the change.
pub data Change { antenna: Size, from: Tilt, to: Tilt, score: Score }

pub type Plan {
  pub readonly first_tilts: List<Tilt>,
  pub readonly first_score: Score,
  pub readonly changes: List<Change>,
  pub readonly tilts: List<Tilt>,
  pub readonly score: Score,
  pub readonly spills: List<Int>?,  // Each antenna's at the end, if any has a limit.
}
  // Each change serves more people than were served just before it, loses no required place and
  // raises no antenna's excess.
  claim every i, change in @changes {
    change.score.faults.lost == 0
      and change.score.faults.raised == 0
      and change.score.faults.missed <= score_after(@first_score, @changes, i).faults.missed
      and change.score.people_served > score_after(@first_score, @changes, i).people_served
  }
  claim @score == score_after(@first_score, @changes, @changes.size)

  // No tilt moves except by one of those changes, or leaves the range that it started in.
  claim @tilts.size == @first_tilts.size
  claim every i, tilt in @tilts { replayed(@first_tilts, @changes, i) == tilt }
  claim every i, tilt in @tilts { tilt.range == @first_tilts[i].range }
  claim every i, change in @changes {
    replayed(@first_tilts, @changes[..i], change.antenna) == change.from
      and change.antenna < @first_tilts.size
      and change.from.range == @first_tilts[change.antenna].range
      and change.to.range == @first_tilts[change.antenna].range
  }

  // However the search goes, it never leaves the town worse off.
  claim @changes.is_empty() or @score.people_served > @first_score.people_served
  claim @score.faults.missed <= @first_score.faults.missed

spec fn score_after(first_score: Score, changes: [Change], count: Int) -> Score {
  if 1 <= count <= changes.size { changes[count - 1].score } else { first_score }
}

// The tilt that `changes` leave an antenna with.
pub spec fn replayed(start: [Tilt], changes: [Change], antenna: Int) -> Tilt? {
  last = changes.last() else return start.get(antenna)
  if last.antenna == antenna {
    last.to
  } else {
    replayed(start, changes[..changes.size - 1], antenna)
  }
}

// An antenna with no change stays at the tilt that it started with.
pub proof fn stays_unturned(start: [Tilt], changes: [Change], antenna: Int) {
  require every change in changes { change.antenna != antenna }
  claim replayed(start, changes, antenna) == start.get(antenna)

  if changes.size > 0 { stays_unturned(start, changes[..changes.size - 1], antenna) }
}

// `to_beat` is usually the town's score now, and then a change that loses no place can't miss more.
// So the last condition matters only when `first_to_turn` asks for more than that.
fn is_acceptable(to_beat: Score, proposed: Score) -> Bool {
  claim result == proposed.improves_on(to_beat)

  proposed.people_served > to_beat.people_served
    and proposed.faults.lost == 0
    and proposed.faults.raised == 0
    and proposed.faults.missed <= to_beat.faults.missed
}

// Returns the position of the acceptable choice that covers the most required places, then leaves
// the least excess, and then serves the most people. A tie goes to the smallest turn from
// `current`, and then to the choice that comes first.
fn best_choice(to_beat: Score, current: Tilt, choices: [Tilt], scores: [Score]) -> Size? {
  require scores.size == choices.size
  claim (result is none) == every score in scores { not is_acceptable(to_beat, score) }
  claim if result is some(best) {
    best < scores.size and is_acceptable(to_beat, scores[best]) and every score in scores {
      if is_acceptable(to_beat, score) { not score.outranks(scores[best]) }
    }
  }

  var acceptable = List<Size>()
  for i, score in scores {
    invariant every k in 0..i { not is_acceptable(to_beat, scores[k]) or acceptable.has(k) }

    if is_acceptable(to_beat, score) { acceptable.push(i) }
  }

  acceptable.min_by(i => {
    Score { people_served, faults } = scores[i]
    (faults.missed, faults.excess, -people_served, current.distance_to(choices[i]))
  })
}

// None of the antenna's other tilts improves on `score`.
spec fn has_none_better(tally: Tally, antenna: Size, now: Tilt, score: Score) -> Bool {
  if tally.is_sound_for(antenna) {
    every tilt: Tilt {
      if tilt.range == now.range and tilt != now {
        not tally.score_with(antenna, tilt).improves_on(score)
      }
    }
  }
}

// The antenna's best change, of those that improve on `to_beat`.
fn best_change(tally: Tally, antenna: Size, from: Tilt, to_beat: Score) -> Change? {
  claim if result is some(change) {
    change.antenna == antenna
      and change.from == from
      and change.to.range == from.range
      and change.score.improves_on(to_beat)
  }

  claim if result is some(change) and tally.is_sound_for(antenna) {
    change.score == tally.score_with(antenna, change.to)
  }

  claim if result is none { has_none_better(tally, antenna, from, to_beat) }
  claim if result is some(change) and tally.is_sound_for(antenna) {
    every tilt: Tilt {
      score = tally.score_with(antenna, tilt)
      if tilt.range == from.range and tilt != from and score.improves_on(to_beat) {
        not score.outranks(change.score)
      }
    }
  }

  claim if to_beat.faults.missed > 0 and can_cover_all(tally, antenna, from, to_beat) {
    result is some(change) and change.score.faults.missed <= 0
  }

  others = from.choices().filter(tilt => tilt != from)
  prove every tilt: Tilt {
    if tilt.range == from.range and tilt != from { others.has(tilt) }
  }

  trials = shortlist.of(tally, antenna, others, to_beat)
  choices = trials.map(trial => others[trial.choice])
  scores = trials.map(trial => trial.score)
  best = try best_choice(to_beat, from, choices, scores)

  Change { antenna, from, to: choices[best], score: scores[best] }
}

// Starts at the tally's tilts, with no changes.
pub fn Plan.new(tally: Tally) -> Plan {
  score = tally.score()
  Plan {
    first_tilts: tally.tilts,
    first_score: score,
    changes: [],
    tilts: tally.tilts,
    score,
    spills: tally.spills(),
  }
}

// The score after turning one antenna, or none if that change isn't acceptable.
pub fn acceptable_score(tally: Tally, antenna: Size, to: Tilt) -> Score? {
  score = Score {
    people_served: tally.served_with(antenna, [to])[0],
    faults: tally.faults_with(antenna, [to])[0],
  }

  if is_acceptable(tally.score(), score) { score } else { none }
}

// Makes a change that was chosen elsewhere, and panics unless it's acceptable.
pub fn Plan.turn(edit self, edit tally: Tally, antenna: Size, to: Tilt) {
  proved require antenna < @tilts.size, to.range == @tilts[antenna].range, @score == tally.score()
  claim @first_tilts == old @first_tilts, @score == tally.score()
  claim @changes.size == old @changes.size + 1
  claim every i, tilt in @tilts {
    tilt == if i == antenna { to } else { (old @tilts)[i] }
  }

  score = acceptable_score(tally, antenna, to) else panic("a change isn't acceptable")
  @make(edit tally, Change { antenna, from: @tilts[antenna], to, score })
}

fn Plan.make(edit self, edit tally: Tally, change: Change) {
  proved require change.antenna < @tilts.size, change.from == @tilts[change.antenna]
  proved require change.to.range == change.from.range, change.score.improves_on(@score)
  claim @first_tilts == old @first_tilts
  claim @score == tally.score()
  claim if old tally.tilts == old @tilts { tally.tilts == @tilts }
  claim tally.account?.limits == old tally.account?.limits
  claim if tally.account is some(account) {
    old tally.spills() is some(before) and keeps_limits(account.limits, before, account.spills)
  }

  // A turn updates every location in front of the antenna, where a score looked at only a few.
  spills = tally.spills()
  tally.turn(change.antenna, change.to)
  if tally.score() != change.score { panic("a change's score differs from the count after it") }
  if spills is some(before) and tally.account is some(account) {
    if Excess.of(account.limits, before, account.spills).raised != 0 {
      panic("a change raises an excess")
    }
  }

  @tilts[change.antenna] = change.to
  @score = change.score
  @spills = tally.spills()
  @changes.push(change)
}

pub fn plan(scene: Scene, people: Packed, cores: Int = 1) -> Plan {
  // Each antenna ends at a whole step within its own range.
  claim result.tilts.size == scene.antennas.size
  claim every i, tilt in result.tilts { scene.antennas[i].tilt.range.allows(tilt.degrees) }
  claim result.first_tilts == scene.starting_tilts()

  var tally = Tally(scene, people, cores)
  settle(edit tally)
}

// One of the antenna's other tilts serves more people, with every required place covered.
spec fn can_cover_all(tally: Tally, antenna: Size, now: Tilt, score: Score) -> Bool {
  not has_none_better(tally, antenna, now, Score { ..score, faults: Faults { missed: 0 } })
}

spec fn is_sound(tally: Tally) -> Bool {
  every i in 0..tally.tilts.size { tally.is_sound_for(i) }
}

// The first antenna that can cover all the missing places at once, or else the first of all. An
// earlier one's turn might take that chance away.
fn first_to_turn(tally: Tally) -> Size {
  claim result == 0 or result < tally.tilts.size
  claim if is_sound(tally) and tally.score().faults.missed != 0 {
    every i, tilt in tally.tilts {
      if can_cover_all(tally, i, tilt, tally.score()) {
        result <= i and can_cover_all(tally, result, tally.tilts[result], tally.score())
      }
    }
  }

  now = tally.score()
  if now.faults.missed == 0 { return 0 }

  // No tilts have this score. To beat it, a change has to serve more people than now and miss no
  // place, so the shortlist drops every other tilt before counting its people.
  all_covered = Score { people_served: now.people_served, faults: Faults { missed: 0 } }
  for antenna, tilt in tally.tilts {
    if best_change(tally, antenna, tilt, all_covered) is not none { return antenna }
  }

  0
}

fn settle(edit tally: Tally) -> Plan {
  claim result.first_tilts == old tally.tilts

  // It stops only when no antenna can do better by itself.
  claim result.tilts == tally.tilts and result.score == tally.score()
  claim every i, tilt in result.tilts { has_none_better(tally, i, tilt, result.score) }

  // If one change could have covered every required place, none is missed at the end.
  claim every i, tilt in result.first_tilts {
    if is_sound(old tally) and can_cover_all(old tally, i, tilt, result.first_score) {
      result.score.faults.missed <= 0
    }
  }

  (start, score) = (copy tally.tilts, tally.score())
  var plan = Plan(tally)
  spec has_chance = is_sound(tally)
    and any i, tilt in start { can_cover_all(tally, i, tilt, score) }

  // `settled` counts the antennas in a row that had no better tilt.
  var antenna = first_to_turn(tally), settled = 0
  while settled < start.size {
    invariant every i, tilt in plan.tilts {
      if antenna - settled <= i < antenna or antenna - settled + start.size <= i {
        has_none_better(tally, i, tilt, plan.score)
      }
    }

    invariant if has_chance and plan.score.faults.missed > 0 {
      settled == 0 and can_cover_all(tally, antenna, plan.tilts[antenna], plan.score)
    }

    if best_change(tally, antenna, plan.tilts[antenna], plan.score) is some(change) {
      plan.make(edit tally, change)
      settled = 0
    } else {
      settled += 1
    }

    antenna = (antenna + 1) % start.size
  }

  plan
}
