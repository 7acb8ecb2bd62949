// A search, with a fresh survey of the town before it and after it.
import parallel
import ./audit
import ./cells { Cells }
import ./coverage { Census, Coverage }
import ./fold
import ./packed { Packed }
import ./scene { Required, Scene }
import ./search { Change, replayed }
import ./spill { Spill, keeps_limits }
import ./tilts { Tilt }
import ./survey

// It has `spill` just when the scene asks for that.
pub data Study { before: Outcome, changes: List<Change>, after: Outcome, spill: Spills? }

pub data Spills { before: Spill, after: Spill }

// `uncovered` names the required places that aren't served.
pub data Outcome { tilts: List<Tilt>, services: Coverage, census: Census, uncovered: List<Text> }

pub fn Outcome.covers(self, place: Required) -> Bool { @services.at(place.location) is :served(_) }

// Only claims use this. A study works out the cells once, for both of its surveys.
fn spill_of(scene: Scene, people: Packed, services: Coverage) -> Spill? {
  rules = try scene.spill
  Spill.of(Cells.of(scene, rules.overlap_m), services, people, scene.antennas.size)
}

// With `folds`, the changes are a shorter way to the same tilts, and all the same checks apply.
pub fn Study.of(scene: Scene, people: Packed, cores: Int = 1, folds: Bool = false) -> Study {
  // The tilts that are reported are whole steps within their antennas' ranges.
  claim result.after.tilts.size == scene.antennas.size
  claim every i, tilt in result.after.tilts { scene.antennas[i].tilt.range.allows(tilt.degrees) }

  // They're the scene's own, moved by the listed changes, each of which is within range too.
  claim result.before.tilts == scene.starting_tilts()
  claim every i, tilt in result.after.tilts {
    replayed(result.before.tilts, result.changes, i) == tilt
  }

  claim every change in result.changes {
    change.antenna < scene.antennas.size
      and scene.antennas[change.antenna].tilt.range.allows(change.to.degrees)
  }

  // Folding doesn't alter which tilts are chosen, and adds no change.
  claim result.after.tilts == search.plan(scene, people, cores).tilts
  claim result.changes.size <= search.plan(scene, people, cores).changes.size
  claim if not folds { result.changes == search.plan(scene, people, cores).changes }

  // The maps and the numbers are those of the tilts that they're reported with.
  claim result.before.services == survey.of(scene, result.before.tilts)
  claim result.after.services == survey.of(scene, result.after.tilts)
  claim result.before.census == Census.of(result.before.services, people, scene.antennas.size)
  claim result.after.census == Census.of(result.after.services, people, scene.antennas.size)
  claim result.spill?.before == spill_of(scene, people, result.before.services)
  claim result.spill?.after == spill_of(scene, people, result.after.services)

  // The exit code goes by this.
  claim result.after.uncovered.is_empty()
    == every place in scene.required { result.after.services.at(place.location) is :served(_) }

  // Each change is listed with more people than the one before it, and the last with the survey's.
  claim every i, change in result.changes {
    change.score.people_served
      > if i == 0 { result.before.census.served } else { result.changes[i - 1].score.people_served }
  }

  claim if result.changes.last() is some(last) {
    last.score.people_served == result.after.census.served
  }

  claim audit.keeps_places_covered(scene, result.changes)

  // By the surveys' own counts, any changes serve more people, and no required place is lost.
  claim if result.changes.is_empty() {
    result.after.tilts == result.before.tilts
  } else {
    result.after.census.served > result.before.census.served
  }

  claim every place in scene.required {
    if result.before.covers(place) { result.after.covers(place) }
  }

  // Nor does any antenna's spill go over its limit, or rise if it was over already.
  claim if result.spill is some(spill) {
    keeps_limits(scene.spill_limits(), spill.before.by_antenna, spill.after.by_antenna)
  }

  var plan = search.plan(scene, people, cores)
  if folds { plan = fold.of(scene, people, plan, cores) }
  (before, after) = parallel.both_complete(
    () => Outcome.of(scene, people, plan.first_tilts),
    () => Outcome.of(scene, people, plan.tilts),
  )

  spill = Spills.of(scene, people, before.services, after.services)
  found = Study { before, changes: plan.changes, after, spill }
  audit.confirm(scene, plan, found)
  found
}

fn Outcome.of(scene: Scene, people: Packed, chosen: [Tilt]) -> Outcome {
  services = survey.of(scene, chosen)
  census = Census.of(services, people, scene.antennas.size)
  uncovered = scene.required
    .filter(place => services.at(place.location) is not :served(_))
    .map(place => place.name)
  Outcome { tilts: copy chosen, services, census, uncovered }
}

fn Spills.of(scene: Scene, people: Packed, first: Coverage, last: Coverage) -> Spills? {
  rules = try scene.spill
  cells = Cells.of(scene, rules.overlap_m)
  (before, after) = parallel.both_complete(
    () => Spill.of(cells, first, people, scene.antennas.size),
    () => Spill.of(cells, last, people, scene.antennas.size),
  )

  Spills { before, after }
}
