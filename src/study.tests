import ./plain
import ./samples { any_town, with_limits, with_spill }

test "the spill before and after is what those tilts give, at every location" (seed: u32) {
  town = if seed % 2 == 0 {
    with_spill(any_town(seed), seed)
  } else {
    with_limits(any_town(seed), seed)
  }

  found = Study.of(town.scene, town.people.cells)
  spills = found.spill else panic("the scene asks for spill")
  for (outcome, spill) in [(found.before, spills.before), (found.after, spills.after)] {
    ledger = plain.Ledger(town, outcome.tilts)
    is_spilled = town.scene.terrain.locations().map(at => ledger.spiller(at) is not none)
    expect spill == Spill { is_spilled, by_antenna: ledger.spills() }
  }
}

test "with no limits, the changes are those of a scene without spill" (seed: u32) {
  town = any_town(seed)
  without = Study.of(town.scene, town.people.cells)
  expect without.spill is none
  expect Study.of(with_spill(town, seed).scene, town.people.cells).changes == without.changes
}
