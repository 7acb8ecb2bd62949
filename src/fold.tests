import ./plain
import ./samples { Town, any_town, random_region, requiring_any_places, with_limits }

// A small town seldom turns an antenna twice, so most of these are small regions. Half have places
// that start uncovered, and a third have limits on spill.
fn town_to_fold(seed: u32) -> Town {
  var town = if seed % 5 == 0 { any_town(seed) } else { random_region(seed, shrink: 8) }
  if seed % 2 == 0 { town = requiring_any_places(town, seed) }
  if seed % 3 == 0 { with_limits(town, seed) } else { town }
}

// A row of the table, less its number of people.
data Climb { antenna: Size, from: Tilt, to: Tilt }

fn climbs_of(plan: Plan) -> List<Climb> {
  plan.changes.map(it => Climb { antenna: it.antenna, from: it.from, to: it.to })
}

// Folds the climb at `last`, and those of its antenna in between, into the one at `first`.
fn joined(climbs: [Climb], first: Size, last: Size) -> List<Climb> {
  whole = Climb { ..climbs[first], to: climbs[last].to }
  var result = copy climbs[..first]
  if whole.from != whole.to { result.push(whole) }
  result + climbs[first..last].filter(it => it.antenna != whole.antenna) + climbs[last + 1..]
}

// Every antenna's later changes, folded into its first.
fn one_climb_each(plan: Plan) -> List<Climb> {
  var climbs = climbs_of(plan)
  for antenna in 0..plan.tilts.size {
    first = climbs.find_where(it => it.antenna == antenna) else continue
    last = climbs.find_last_where(it => it.antenna == antenna) else continue
    climbs = joined(climbs, first, last)
  }

  climbs
}

type Harm = no_more_people | lost_place | more_excess

// Carries out the climbs by the plain arithmetic, and returns the people served after each. It
// fails at the first that does harm.
fn carry_out(town: Town, climbs: [Climb]) -> List<Int> {
  var ledger = plain.Ledger(town, town.scene.starting_tilts())
  climbs.map(climb => {
    covered = town.scene.required.filter(place => ledger.serves(place.location))
    (served, spills) = (ledger.score().people_served, ledger.spills())
    ledger.turn(climb.antenna, climb.to)

    if not covered.all(place => ledger.serves(place.location)) { fail Harm.lost_place }
    for i, spill in ledger.spills() {
      limit = town.scene.spill_limits()[i] else continue
      if spill > limit and spill > spills[i] { fail Harm.more_excess }
    }

    served_after = ledger.score().people_served
    if served_after <= served { fail Harm.no_more_people }
    served_after
  })
}

fn harm_of(town: Town, climbs: [Climb]) -> Harm? {
  _ = carry_out(town, climbs) catch harm { return harm }
  none
}

// Returns the plan, and the same plan folded.
fn check_fold(town: Town, limit: Int? = none) -> (Plan, Plan) {
  plan = search.plan(town.scene, town.people.cells)
  folded = of(town.scene, town.people.cells, plan, limit: limit)
  expect folded.changes.size <= plan.changes.size
  expect carry_out(town, climbs_of(folded)) == folded.changes.map(it => it.score.people_served)

  // The rows are in the order of the changes that they come from.
  var tilts = town.scene.starting_tilts(), next: Size = 0
  for row in folded.changes {
    expect row.from == tilts[row.antenna] and row.to != row.from
    tilts[row.antenna] = row.to
    skipped = plan.changes[next..].find_where(
      it => it.antenna == row.antenna and it.from == row.from
    ) else panic("a row is out of place")
    next += skipped + 1
  }

  expect tilts == plan.tilts
  if harm_of(town, one_climb_each(plan)) is none {
    expect climbs_of(folded) == one_climb_each(plan)
  }

  (plan, folded)
}

test "the rows reach the final tilts without harm, and are one for each antenna if that does none" (
  seed: u32,
) {
  set_time_limit(120s)
  _ = check_fold(town_to_fold(seed))
}

test "so it is in a whole region, where only some folds can be made" {
  set_time_limit(300s)
  (seed, has_limits) = (u32(each(1, 2)), each(false, true))
  town = if has_limits { with_limits(random_region(seed), seed) } else { random_region(seed) }
  (plan, folded) = check_fold(town)
  expect one_climb_each(plan).size < folded.changes.size < plan.changes.size
}

// The limits run out before any work, or in any part of it.
test "so it is however soon the turns run out" (seed: u32, limit: u8) {
  set_time_limit(120s)
  _ = check_fold(town_to_fold(seed), Int(limit))
}

test "with no turns to spare, a region's table is at most a quarter longer" {
  set_time_limit(300s)
  seed = u32(each(1, 2))
  town = with_limits(requiring_any_places(random_region(seed, shrink: 2), seed), seed)
  (plan, hurried) = check_fold(town, 0)
  expect 4 * hurried.changes.size <= 5 * of(town.scene, town.people.cells, plan).changes.size
}

// In the first three, a change that had to be kept at first can be folded in the end.
test "an antenna has several rows only if folding any of them together would do harm" {
  set_time_limit(120s)
  var tried = 0
  for seed in [42, 111, 147] + List.filled_by(40, i => i) {
    town = town_to_fold(u32(seed))
    climbs = climbs_of(check_fold(town).1)
    for last, climb in climbs {
      for first in 0..last {
        if climbs[first].antenna != climb.antenna { continue }
        expect harm_of(town, joined(climbs, first, last)) is not none
        tried += 1
      }
    }
  }

  expect tried >= 20
}

test "in the random towns, one row for each antenna is often shorter, and often does harm" {
  set_time_limit(120s)
  var shorter = 0, harms = List<Harm>()
  for seed in 0..100 {
    town = town_to_fold(u32(seed))
    plan = search.plan(town.scene, town.people.cells)
    match harm_of(town, one_climb_each(plan)) {
      some(harm) => harms.push(harm)
      none => shorter += Int(one_climb_each(plan).size < plan.changes.size)
    }
  }

  expect shorter >= 10 and harms.size >= 10
  expect Harm.all.all(harm => harms.has(harm))
}
