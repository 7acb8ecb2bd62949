// Finds a way to a plan's final tilts that takes fewer changes.
//
// Crews carry out every change, so each has to be one that the search could have accepted. A fold
// turns an antenna earlier than the search did, which can spoil any change in between, whichever
// antenna's it is. So everything is folded to begin with, and then there are two stages.
//
// First, changes get their rows back until every row is acceptable. There are two methods for that.
// `keep_as_needed` is tried first, and soon settles most scenes. But where late changes gain only a
// person or two, the rows that it keeps spoil more than they mend, until nearly all are kept. So if
// it uses up its share of the work, its rows are thrown away and `keep_sparingly` starts afresh.
// That one can also mend the table by giving up a row, and always runs to its end.
//
// Then `fold_again` spends any work that's left on folding the rows that aren't needed after all.
import ./packed { Packed }
import ./scene { Scene }
import ./search { Change, Plan }
import ./tally { Tally }
import ./tilts { Tilt }

// The plan's changes, each of which either keeps its row or is folded into its antenna's row above.
// An antenna's first change is always kept. `turns` counts the times that the tally has turned an
// antenna, which is most of the work.
data Folding { changes: [Change], final_tilts: [Tilt], is_kept: List<Bool>, turns: Int = 0 }

// A turn's work is the number of locations that it goes through. This much takes about 4 s.
const max_work = 5_000_000_000
const overhead_per_turn = 20_000

// The number of turns, since the very start, at which each kind of work stops.
data Budget { keep_as_needed: Int, give_up: Int, fold_again: Int }

// The first method's work may be thrown away, so it gets only one part in this many.
const first_method_parts = 8

// However large the map is, it can take this many turns to get a table that's short enough.
const min_turns_per_change = 8

fn Budget.of(max_turns: Int, change_count: Size) -> Budget {
  Budget {
    keep_as_needed: max_turns / first_method_parts,
    give_up: max(max_turns, min_turns_per_change * change_count),
    fold_again: max_turns,
  }
}

// The limit goes by the scene alone, so that the table is the same on every machine.
fn turn_limit(scene: Scene, people: Packed) -> Int {
  locations = people.count_nonzero(0, people.size) + scene.required.size + overhead_per_turn

  // Counting spill takes as long again.
  work_per_turn = if scene.has_spill_limit() { 2 * locations } else { locations }
  max_work / work_per_turn
}

// A test can pass a lower `limit` than the scene's own.
pub fn of(scene: Scene, people: Packed, plan: Plan, cores: Int = 1, limit: Int? = none) -> Plan {
  // Whichever changes are kept, it goes between the same tilts, and never takes more of them.
  claim result.first_tilts == plan.first_tilts and result.tilts == plan.tilts
  claim result.changes.size <= plan.changes.size

  budget = Budget.of(limit else turn_limit(scene, people), plan.changes.size)
  var tally = Tally(scene, people, cores)
  var folding = Folding {
    changes: plan.changes,
    final_tilts: plan.tilts,
    is_kept: first_changes(plan.changes),
  }

  is_settled = folding.keep_as_needed(edit tally, scene, budget.keep_as_needed)
  if not is_settled { folding.keep_sparingly(edit tally, scene, budget.give_up) }
  folding.fold_again(edit tally, budget.fold_again)

  tally.turn_all(plan.first_tilts)
  var folded = Plan(tally)
  prove every antenna, tilt in plan.first_tilts {
    if is_done(plan.changes, 0, antenna) { tilt == plan.tilts[antenna] }
  } by {
    if is_done(plan.changes, 0, antenna) {
      search.stays_unturned(plan.first_tilts, plan.changes, antenna)
    }
  }

  for at, change in plan.changes {
    invariant every antenna, tilt in folded.tilts {
      if is_done(plan.changes, at, antenna) { tilt == plan.tilts[antenna] }
    }

    to = folding.tilts_before(at + 1)[change.antenna]
    if to != folded.tilts[change.antenna] { folded.turn(edit tally, change.antenna, to) }
  }

  folded
}

// None of the changes from `at` on is the antenna's.
spec fn is_done(changes: [Change], at: Int, antenna: Int) -> Bool {
  every i, change in changes { i < at or change.antenna != antenna }
}

// Whether each change is its antenna's first.
fn first_changes(changes: [Change]) -> List<Bool> {
  var turned = Set<Size>()
  changes.map(change => turned.add(change.antenna))
}

// The tilts once the rows above `at` have been carried out. Each row takes its antenna to where the
// antenna's next row starts, or else to its final tilt.
fn Folding.tilts_before(self, at: Size) -> List<Tilt> {
  claim result.size == @final_tilts.size
  claim every antenna, tilt in result {
    tilt == @final_tilts[antenna] or any i, change in @changes {
      i >= at and change.antenna == antenna and change.from == tilt
    }
  }

  var tilts = copy @final_tilts
  for later in reverse at..@changes.size {
    if @is_kept[later] { tilts[@changes[later].antenna] = @changes[later].from }
  }

  tilts
}

// Brings the tally from any tilts to those before the row at `at`, and returns the row's new tilt.
// It's none if there's no such row.
fn Folding.go_to(edit self, edit tally: Tally, at: Size) -> Tilt? {
  if not @is_kept[at] { return none }

  change = @changes[at]
  var tilts = @tilts_before(at + 1)
  to = replace(edit tilts[change.antenna], change.from)
  if to == change.from { return none }

  for antenna, tilt in tilts { @turns += Int(tilt != tally.tilts[antenna]) }
  tally.turn_all(tilts)
  to
}

// Whether the row at `at`, if there is one, is an acceptable change.
fn Folding.is_acceptable_at(edit self, edit tally: Tally, at: Size) -> Bool {
  to = @go_to(edit tally, at) else return true
  search.acceptable_score(tally, @changes[at].antenna, to) is not none
}

fn Folding.serves_more_at(edit self, edit tally: Tally, at: Size) -> Bool {
  to = @go_to(edit tally, at) else return false
  tally.served_with(@changes[at].antenna, [to])[0] > tally.score().people_served
}

// Keeps more changes until every row is acceptable, as each is if all are kept. Keeping one alters
// the rows above it too, so they're gone through again. Returns false if the turns ran out first.
fn Folding.keep_as_needed(edit self, edit tally: Tally, scene: Scene, max_turns: Int) -> Bool {
  var is_settled = false
  while not is_settled {
    is_settled = true
    for at in 0..@changes.size {
      if @turns >= max_turns { return false }
      if not @is_acceptable_at(edit tally, at) {
        _ = @keep_for(edit tally, scene, at)
        is_settled = false
      }
    }
  }

  true
}

// Keeps the nearest suspects until the row at `at` is acceptable, and then folds again those that
// it can do without. Each row that's kept for nothing may spoil others. Returns those that stay.
fn Folding.keep_for(edit self, edit tally: Tally, scene: Scene, at: Size) -> List<Size> {
  suspects = @suspects(scene, at)
  for count, suspect in suspects {
    @is_kept[suspect] = true
    if not @is_acceptable_at(edit tally, at) { continue }

    for nearer in reverse suspects[..count] {
      @is_kept[nearer] = false
      if not @is_acceptable_at(edit tally, at) { @is_kept[nearer] = true }
    }

    return suspects[..=count].filter(later => @is_kept[later])
  }

  panic("with every suspect kept, the row is one that the search accepted")
}

// The later changes that are folded into the row at `at` or one above it, and whose own rows would
// alter the tilts that it ends at. Only keeping some of these can mend it.
fn Folding.folded_above(self, at: Size) -> List<Size> {
  tilts = @tilts_before(at + 1)
  var has_row = Set<Size>(), folded = List<Size>()
  for later in at + 1..@changes.size {
    change = @changes[later]
    if @is_kept[later] { _ = has_row.add(change.antenna) }
    if not has_row.has(change.antenna) and tilts[change.antenna] != change.from {
      folded.push(later)
    }
  }

  folded
}

// Those that are their antenna's next change. With all of them kept, the row at `at` ends at the
// same tilts as the plan's change did.
fn Folding.suspects(self, scene: Scene, at: Size) -> List<Size> {
  is_next = first_changes(@changes[at + 1..])
  @nearest_first(scene, at, @folded_above(at).filter(later => is_next[later - (at + 1)]))
}

// Sorts changes by their antennas: that of the row at `at`, and then the others by their distance.
fn Folding.nearest_first(self, scene: Scene, at: Size, changes: [Size]) -> List<Size> {
  own = @changes[at].antenna
  changes.sorted_by(later => {
    other = @changes[later].antenna
    (here, there) = (scene.antennas[own].position, scene.antennas[other].position)
    (other != own, (there.east - here.east).hypot(there.north - here.north))
  })
}

// What has become of a change's row: how often it was spoiled, and which were kept to mend it.
data History { times_spoiled: Int = 0, kept_for_it: List<Size> = [] }

// Starts afresh, and goes down and up the table until every row is acceptable. That has to be so in
// the end, so after `max_turns` this goes on, but gives up no more rows.
fn Folding.keep_sparingly(edit self, edit tally: Tally, scene: Scene, max_turns: Int) {
  is_first = first_changes(@changes)
  @is_kept = is_first
  var histories = List.filled(@changes.size, History {}), is_settled = false, goes_down = true
  while not is_settled {
    is_settled = true
    for step in 0..@changes.size {
      at = if goes_down { step } else { @changes.size - 1 - step }
      if @is_acceptable_at(edit tally, at) { continue }

      is_settled = false
      histories[at].times_spoiled += 1
      remedies = Remedies.of(
        serves_more: @serves_more_at(edit tally, at),
        is_first: is_first[at],
        times_spoiled: histories[at].times_spoiled,
        has_turns_left: @turns < max_turns,
      )

      if remedies.keep_one and @keep_one_for(edit tally, scene, histories, at) is some(kept) {
        histories[at].kept_for_it.push(kept)
      } else if remedies.give_up {
        @give_up(edit histories, at)
      } else {
        histories[at].kept_for_it.append(@keep_for(edit tally, scene, at))
      }
    }

    // The next pass starts from where the tally is now.
    goes_down = not goes_down
  }
}

// What may be tried on a spoiled row, in this order, before falling back on `keep_for`.
data Remedies { keep_one: Bool, give_up: Bool }

// A row that has been spoiled this often and is still wanted is no longer given up.
const max_give_ups = 3

// Both are only for a row that gains nobody. The first time, it's simply given up if it may be.
fn Remedies.of(
  serves_more: Bool,
  is_first: Bool,
  times_spoiled: Int,
  has_turns_left: Bool,
) -> Remedies {
  if serves_more { return Remedies { keep_one: false, give_up: false } }

  give_up = not is_first and times_spoiled <= max_give_ups and has_turns_left
  Remedies { keep_one: times_spoiled > 1 or not give_up, give_up }
}

// Folds the row at `at` again, and all that were kept for its sake.
fn Folding.give_up(edit self, edit histories: [History], at: Size) {
  var rows: List<Size> = [at]
  while rows.pop() is some(row) {
    if not @is_kept[row] { continue }
    @is_kept[row] = false
    rows.append(replace(edit histories[row].kept_for_it, []))
  }
}

// Each try turns antennas, and a far one seldom mends a row. On five hard variants of the city, 20
// tries left one table a tenth longer, and trying every change made none shorter.
const max_tries = 40

// Looks nearby for a single change that mends the row at `at`, and keeps it. Those that were seldom
// spoiled are tried first. So are an antenna's last ones, which leave it nearest to its final tilt.
fn Folding.keep_one_for(
  edit self,
  edit tally: Tally,
  scene: Scene,
  histories: [History],
  at: Size,
) -> Size? {
  nearby = @nearest_first(scene, at, @folded_above(at).reversed())
  for option in nearby.first_items(max_tries).sorted_by(later => histories[later].times_spoiled) {
    @is_kept[option] = true
    if @is_acceptable_at(edit tally, at) { return option }
    @is_kept[option] = false
  }

  none
}

// A change that was kept may not be needed once others have been, so this goes on until no
// antenna's rows can be folded together, or the turns run out.
fn Folding.fold_again(edit self, edit tally: Tally, max_turns: Int) {
  var is_settled = false
  while not is_settled {
    is_settled = true
    for at in 0..@changes.size {
      if @turns >= max_turns { return }
      if @is_kept[at] and @fold_into(edit tally, at) { is_settled = false }
    }
  }
}

// Folds as many of its antenna's later rows as it can into the one at `at`, and returns whether
// that was any. No row below the last of them is affected.
fn Folding.fold_into(edit self, edit tally: Tally, at: Size) -> Bool {
  var rows = List<Size>()
  for later in at + 1..@changes.size {
    if @is_kept[later] and @changes[later].antenna == @changes[at].antenna { rows.push(later) }
  }

  for row in rows { @is_kept[row] = false }
  for last in reverse rows {
    if @are_acceptable(edit tally, at, last) { return true }
    @is_kept[last] = true
  }

  false
}

fn Folding.are_acceptable(edit self, edit tally: Tally, first: Size, end: Size) -> Bool {
  for at in first..end {
    if not @is_acceptable_at(edit tally, at) { return false }
  }

  true
}
