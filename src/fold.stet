// Finds a way to a plan's final tilts that takes fewer changes.
//
// Crews carry out every change, so each has to be one that the search could have accepted. A fold
// turns an antenna earlier than the search did, which can spoil any change in between, whichever
// antenna's it is. So everything is folded at first, and changes get their rows back as needed.
import ./packed { Packed }
import ./scene { Scene }
import ./search { Change, Plan }
import ./tally { Tally }
import ./tilts { Tilt }

// The plan's changes, each of which either keeps its row or is folded into its antenna's row above.
// An antenna's first change is always kept.
data Folding { changes: [Change], final_tilts: [Tilt], is_kept: List<Bool> }

pub fn of(scene: Scene, people: Packed, plan: Plan, cores: Int = 1) -> Plan {
  // Whichever changes are kept, it goes between the same tilts, and never takes more of them.
  claim result.first_tilts == plan.first_tilts and result.tilts == plan.tilts
  claim result.changes.size <= plan.changes.size

  var tally = Tally(scene, people, cores), folding = Folding.complete(plan)
  folding.keep_as_needed(edit tally, scene)
  folding.fold_again(edit tally)

  tally.turn_all(plan.first_tilts)
  var folded = Plan(tally)
  prove every antenna, tilt in plan.first_tilts {
    if is_done(plan.changes, 0, antenna) { tilt == plan.tilts[antenna] }
  } by {
    if is_done(plan.changes, 0, antenna) {
      search.stays_unturned(plan.first_tilts, plan.changes, antenna)
    }
  }

  for at, change in plan.changes {
    invariant every antenna, tilt in folded.tilts {
      if is_done(plan.changes, at, antenna) { tilt == plan.tilts[antenna] }
    }

    to = folding.tilts_before(at + 1)[change.antenna]
    if to != folded.tilts[change.antenna] { folded.turn(edit tally, change.antenna, to) }
  }

  folded
}

// None of the changes from `at` on is the antenna's.
spec fn is_done(changes: [Change], at: Int, antenna: Int) -> Bool {
  every i, change in changes { i < at or change.antenna != antenna }
}

fn Folding.complete(plan: Plan) -> Folding {
  var turned = Set<Size>()
  is_kept = plan.changes.map(change => turned.add(change.antenna))
  Folding { changes: plan.changes, final_tilts: plan.tilts, is_kept }
}

// The tilts once the rows above `at` have been carried out. Each row takes its antenna to where the
// antenna's next row starts, or else to its final tilt.
fn Folding.tilts_before(self, at: Size) -> List<Tilt> {
  claim result.size == @final_tilts.size
  claim every antenna, tilt in result {
    tilt == @final_tilts[antenna] or any i, change in @changes {
      i >= at and change.antenna == antenna and change.from == tilt
    }
  }

  var tilts = copy @final_tilts
  for later in reverse at..@changes.size {
    if @is_kept[later] { tilts[@changes[later].antenna] = @changes[later].from }
  }

  tilts
}

// Whether the row at `at`, if there is one, is an acceptable change. The tally may be at any tilts.
fn Folding.is_acceptable_at(self, edit tally: Tally, at: Size) -> Bool {
  if not @is_kept[at] { return true }

  change = @changes[at]
  var tilts = @tilts_before(at + 1)
  to = replace(edit tilts[change.antenna], change.from)
  if to == change.from { return true }

  tally.turn_all(tilts)
  search.acceptable_score(tally, change.antenna, to) is not none
}

// Keeps more changes until every row is acceptable, as each is if all are kept. Keeping one alters
// the rows above it too, so they're gone through again.
fn Folding.keep_as_needed(edit self, edit tally: Tally, scene: Scene) {
  var is_settled = false
  while not is_settled {
    is_settled = true
    for at in 0..@changes.size {
      if not @is_acceptable_at(edit tally, at) {
        @keep_for(edit tally, scene, at)
        is_settled = false
      }
    }
  }
}

// Keeps the nearest suspects until the row at `at` is acceptable, and then folds again those that
// it can do without. Each row that's kept for nothing may spoil others.
fn Folding.keep_for(edit self, edit tally: Tally, scene: Scene, at: Size) {
  suspects = @suspects(scene, at)
  for count, suspect in suspects {
    @is_kept[suspect] = true
    if not @is_acceptable_at(edit tally, at) { continue }

    for nearer in reverse suspects[..count] {
      @is_kept[nearer] = false
      if not @is_acceptable_at(edit tally, at) { @is_kept[nearer] = true }
    }

    return
  }

  panic("with every suspect kept, the row is one that the search accepted")
}

// The next change of each antenna that the row at `at` leaves at another tilt than the plan did.
// The row's own antenna comes first, and then the others by their distance from it.
fn Folding.suspects(self, scene: Scene, at: Size) -> List<Size> {
  tilts = @tilts_before(at + 1)
  var seen = Set<Size>(), suspects = List<Size>()
  for later in at + 1..@changes.size {
    change = @changes[later]
    if seen.add(change.antenna) and tilts[change.antenna] != change.from { suspects.push(later) }
  }

  own = @changes[at].antenna
  suspects.sorted_by(later => {
    other = @changes[later].antenna
    (here, there) = (scene.antennas[own].position, scene.antennas[other].position)
    (other != own, (there.east - here.east).hypot(there.north - here.north))
  })
}

// A change that was kept may not be needed once others have been, so this goes on until no
// antenna's rows can be folded together.
fn Folding.fold_again(edit self, edit tally: Tally) {
  var is_settled = false
  while not is_settled {
    is_settled = true
    for at in 0..@changes.size {
      if @is_kept[at] and @fold_into(edit tally, at) { is_settled = false }
    }
  }
}

// Folds as many of its antenna's later rows as it can into the one at `at`, and returns whether
// that was any. No row below the last of them is affected.
fn Folding.fold_into(edit self, edit tally: Tally, at: Size) -> Bool {
  var rows = List<Size>()
  for later in at + 1..@changes.size {
    if @is_kept[later] and @changes[later].antenna == @changes[at].antenna { rows.push(later) }
  }

  for row in rows { @is_kept[row] = false }
  for last in reverse rows {
    if @are_acceptable(edit tally, at, last) { return true }
    @is_kept[last] = true
  }

  false
}

fn Folding.are_acceptable(self, edit tally: Tally, first: Size, end: Size) -> Bool {
  for at in first..end {
    if not @is_acceptable_at(edit tally, at) { return false }
  }

  true
}
