import ./plain
import ./samples { any_town, with_limits, with_spill }

test "the spill before and after is what those tilts give, at every location" (seed: u32) {
  town = if seed % 2 == 0 {
    with_spill(any_town(seed), seed)
  } else {
    with_limits(any_town(seed), seed)
  }

  found = Study.of(town.scene, town.people.cells)
  for outcome in [found.before, found.after] {
    ledger = plain.Ledger(town, outcome.tilts)
    is_spilled = town.scene.terrain.locations().map(at => ledger.spiller(at) is not none)
    expect outcome.spill == Spill { is_spilled, by_antenna: ledger.spills() }
  }
}

test "with no limits, the changes are those of a scene without spill" (seed: u32) {
  town = any_town(seed)
  without = Study.of(town.scene, town.people.cells)
  expect without.after.spill is none
  expect Study.of(with_spill(town, seed).scene, town.people.cells).changes == without.changes
}
