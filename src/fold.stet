// Finds a way to a plan's final tilts that takes fewer changes.
//
// Crews carry out every change, so each has to be one that the search could have accepted. A fold
// turns an antenna earlier than the search did, which can spoil any change in between, whichever
// antenna's it is. So everything is folded at first, and changes get their rows back as needed.
import ./packed { Packed }
import ./scene { Scene }
import ./search { Change, Plan }
import ./tally { Tally }
import ./tilts { Tilt }

// The plan's changes, each of which either keeps its row or is folded into its antenna's row above.
// An antenna's first change is always kept. `turns` counts the times that the tally has turned an
// antenna, which is most of the work.
data Folding { changes: [Change], final_tilts: [Tilt], is_kept: List<Bool>, turns: Int = 0 }

// A turn's work is the number of locations that it goes through. This much takes about 4 s.
const max_work = 5_000_000_000
const overhead_per_turn = 20_000

// However large the map is, it can take this many turns to get a table that's short enough.
const min_turns_per_change = 8

// The limit goes by the scene alone, so that the table is the same on every machine.
fn turn_limit(scene: Scene, people: Packed, plan: Plan) -> Int {
  locations = people.count_nonzero(0, people.size) + scene.required.size + overhead_per_turn

  // Counting spill takes as long again.
  work_per_turn = if plan.spills.is_empty() { locations } else { 2 * locations }
  max_work / work_per_turn
}

// A test can pass a lower `limit` than the scene's own.
pub fn of(scene: Scene, people: Packed, plan: Plan, cores: Int = 1, limit: Int? = none) -> Plan {
  // Whichever changes are kept, it goes between the same tilts, and never takes more of them.
  claim result.first_tilts == plan.first_tilts and result.tilts == plan.tilts
  claim result.changes.size <= plan.changes.size

  max_turns = limit else turn_limit(scene, people, plan)
  var tally = Tally(scene, people, cores)
  var folding = Folding {
    changes: plan.changes,
    final_tilts: plan.tilts,
    is_kept: first_changes(plan.changes),
  }

  if not folding.keep_as_needed(edit tally, scene, max_turns / 8) {
    folding.keep_sparingly(
      edit tally,
      scene,
      max(max_turns, min_turns_per_change * plan.changes.size),
    )
  }

  folding.fold_again(edit tally, max_turns)

  tally.turn_all(plan.first_tilts)
  var folded = Plan(tally)
  prove every antenna, tilt in plan.first_tilts {
    if is_done(plan.changes, 0, antenna) { tilt == plan.tilts[antenna] }
  } by {
    if is_done(plan.changes, 0, antenna) {
      search.stays_unturned(plan.first_tilts, plan.changes, antenna)
    }
  }

  for at, change in plan.changes {
    invariant every antenna, tilt in folded.tilts {
      if is_done(plan.changes, at, antenna) { tilt == plan.tilts[antenna] }
    }

    to = folding.tilts_before(at + 1)[change.antenna]
    if to != folded.tilts[change.antenna] { folded.turn(edit tally, change.antenna, to) }
  }

  folded
}

// None of the changes from `at` on is the antenna's.
spec fn is_done(changes: [Change], at: Int, antenna: Int) -> Bool {
  every i, change in changes { i < at or change.antenna != antenna }
}

// Whether each change is its antenna's first.
fn first_changes(changes: [Change]) -> List<Bool> {
  var turned = Set<Size>()
  changes.map(change => turned.add(change.antenna))
}

// The tilts once the rows above `at` have been carried out. Each row takes its antenna to where the
// antenna's next row starts, or else to its final tilt.
fn Folding.tilts_before(self, at: Size) -> List<Tilt> {
  claim result.size == @final_tilts.size
  claim every antenna, tilt in result {
    tilt == @final_tilts[antenna] or any i, change in @changes {
      i >= at and change.antenna == antenna and change.from == tilt
    }
  }

  var tilts = copy @final_tilts
  for later in reverse at..@changes.size {
    if @is_kept[later] { tilts[@changes[later].antenna] = @changes[later].from }
  }

  tilts
}

// Brings the tally from any tilts to those before the row at `at`, and returns the row's new tilt.
// It's none if there's no such row.
fn Folding.go_to(edit self, edit tally: Tally, at: Size) -> Tilt? {
  if not @is_kept[at] { return none }

  change = @changes[at]
  var tilts = @tilts_before(at + 1)
  to = replace(edit tilts[change.antenna], change.from)
  if to == change.from { return none }

  for antenna, tilt in tilts { @turns += Int(tilt != tally.tilts[antenna]) }
  tally.turn_all(tilts)
  to
}

// Whether the row at `at`, if there is one, is an acceptable change.
fn Folding.is_acceptable_at(edit self, edit tally: Tally, at: Size) -> Bool {
  to = @go_to(edit tally, at) else return true
  search.acceptable_score(tally, @changes[at].antenna, to) is not none
}

fn Folding.serves_more_at(edit self, edit tally: Tally, at: Size) -> Bool {
  to = @go_to(edit tally, at) else return false
  tally.served_with(@changes[at].antenna, [to])[0] > tally.score().people_served
}

// Keeps more changes until every row is acceptable, as each is if all are kept. Keeping one alters
// the rows above it too, so they're gone through again. Returns false if the turns ran out first.
fn Folding.keep_as_needed(edit self, edit tally: Tally, scene: Scene, max_turns: Int) -> Bool {
  var is_settled = false
  while not is_settled {
    is_settled = true
    for at in 0..@changes.size {
      if @turns >= max_turns { return false }
      if not @is_acceptable_at(edit tally, at) {
        _ = @keep_for(edit tally, scene, at)
        is_settled = false
      }
    }
  }

  true
}

// Keeps the nearest suspects until the row at `at` is acceptable, and then folds again those that
// it can do without. Each row that's kept for nothing may spoil others. Returns those that stay.
fn Folding.keep_for(edit self, edit tally: Tally, scene: Scene, at: Size) -> List<Size> {
  suspects = @suspects(scene, at)
  for count, suspect in suspects {
    @is_kept[suspect] = true
    if not @is_acceptable_at(edit tally, at) { continue }

    for nearer in reverse suspects[..count] {
      @is_kept[nearer] = false
      if not @is_acceptable_at(edit tally, at) { @is_kept[nearer] = true }
    }

    return suspects[..=count].filter(later => @is_kept[later])
  }

  panic("with every suspect kept, the row is one that the search accepted")
}

// The next change of each antenna that the row at `at` leaves at another tilt than the plan did.
fn Folding.suspects(self, scene: Scene, at: Size) -> List<Size> {
  tilts = @tilts_before(at + 1)
  var seen = Set<Size>(), suspects = List<Size>()
  for later in at + 1..@changes.size {
    change = @changes[later]
    if seen.add(change.antenna) and tilts[change.antenna] != change.from { suspects.push(later) }
  }

  @nearest_first(scene, at, suspects)
}

// Sorts changes by their antennas: that of the row at `at`, and then the others by their distance.
fn Folding.nearest_first(self, scene: Scene, at: Size, changes: [Size]) -> List<Size> {
  own = @changes[at].antenna
  changes.sorted_by(later => {
    other = @changes[later].antenna
    (here, there) = (scene.antennas[own].position, scene.antennas[other].position)
    (other != own, (there.east - here.east).hypot(there.north - here.north))
  })
}

// What has become of a change's row: how often it was spoiled, and which were kept to mend it.
data History { times_spoiled: Int = 0, kept_for_it: List<Size> = [] }

// A row that has been spoiled this often and is still wanted is no longer given up.
const max_give_ups = 3

// Starts afresh, and does the job of `keep_as_needed` where that would take too long. A late change
// may gain only a person or two, so keeping the next ones can spoil more rows than it mends, until
// nearly all are kept. So a row that gains nobody is given up, or mended by a single change, if it
// can be. Every row has to be acceptable in the end, so when the turns run out this goes on, but
// gives up no more.
fn Folding.keep_sparingly(edit self, edit tally: Tally, scene: Scene, max_turns: Int) {
  is_first = first_changes(@changes)
  @is_kept = is_first
  var histories = List.filled(@changes.size, History {}), is_settled = false, goes_down = true
  while not is_settled {
    is_settled = true
    for step in 0..@changes.size {
      at = if goes_down { step } else { @changes.size - 1 - step }
      if @is_acceptable_at(edit tally, at) { continue }

      is_settled = false
      histories[at].times_spoiled += 1
      times = histories[at].times_spoiled
      is_futile = not @serves_more_at(edit tally, at)
      may_give_up = is_futile and not is_first[at] and times <= max_give_ups and @turns < max_turns
      if may_give_up and times == 1 {
        @give_up(edit histories, at)
      } else if is_futile and @keep_one_for(edit tally, scene, histories, at) is some(kept) {
        histories[at].kept_for_it.push(kept)
      } else if may_give_up {
        @give_up(edit histories, at)
      } else {
        histories[at].kept_for_it.append(@keep_for(edit tally, scene, at))
      }
    }

    // The next pass starts from where the tally is now.
    goes_down = not goes_down
  }
}

// Folds the row at `at` again, and all that were kept for its sake.
fn Folding.give_up(edit self, edit histories: [History], at: Size) {
  var rows: List<Size> = [at]
  while rows.pop() is some(row) {
    if not @is_kept[row] { continue }
    @is_kept[row] = false
    rows.append(replace(edit histories[row].kept_for_it, []))
  }
}

const max_tries = 40

// Looks nearby for a single change that mends the row at `at`, and keeps it. Those that were seldom
// spoiled are tried first. So are an antenna's last ones, which leave it nearest to its final tilt.
fn Folding.keep_one_for(
  edit self,
  edit tally: Tally,
  scene: Scene,
  histories: [History],
  at: Size,
) -> Size? {
  tilts = @tilts_before(at + 1)
  var has_row = Set<Size>(), options = List<Size>()
  for later in at + 1..@changes.size {
    change = @changes[later]
    if @is_kept[later] { _ = has_row.add(change.antenna) }
    if not has_row.has(change.antenna) and tilts[change.antenna] != change.from {
      options.push(later)
    }
  }

  nearby = @nearest_first(scene, at, options.reversed())
  for option in nearby.first_items(max_tries).sorted_by(later => histories[later].times_spoiled) {
    @is_kept[option] = true
    if @is_acceptable_at(edit tally, at) { return option }
    @is_kept[option] = false
  }

  none
}

// A change that was kept may not be needed once others have been, so this goes on until no
// antenna's rows can be folded together, or the turns run out.
fn Folding.fold_again(edit self, edit tally: Tally, max_turns: Int) {
  var is_settled = false
  while not is_settled {
    is_settled = true
    for at in 0..@changes.size {
      if @turns >= max_turns { return }
      if @is_kept[at] and @fold_into(edit tally, at) { is_settled = false }
    }
  }
}

// Folds as many of its antenna's later rows as it can into the one at `at`, and returns whether
// that was any. No row below the last of them is affected.
fn Folding.fold_into(edit self, edit tally: Tally, at: Size) -> Bool {
  var rows = List<Size>()
  for later in at + 1..@changes.size {
    if @is_kept[later] and @changes[later].antenna == @changes[at].antenna { rows.push(later) }
  }

  for row in rows { @is_kept[row] = false }
  for last in reverse rows {
    if @are_acceptable(edit tally, at, last) { return true }
    @is_kept[last] = true
  }

  false
}

fn Folding.are_acceptable(edit self, edit tally: Tally, first: Size, end: Size) -> Bool {
  for at in first..end {
    if not @is_acceptable_at(edit tally, at) { return false }
  }

  true
}
