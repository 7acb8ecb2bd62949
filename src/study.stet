// A search, with a fresh survey of the town before it and after it.
import parallel
import ./coverage { Census, Coverage }
import ./packed { Packed }
import ./scene { Scene }
import ./search { Change }
import ./tally { Score }
import ./tilts { Tilt }
import ./survey

pub data Study { before: Outcome, changes: List<Change>, after: Outcome }

// `uncovered` names the required places that aren't served.
pub data Outcome { tilts: List<Tilt>, services: Coverage, census: Census, uncovered: List<Text> }

pub fn Study.of(scene: Scene, people: Packed, cores: Int = 1) -> Study {
  // The tilts that are reported are whole steps within their antennas' ranges.
  claim result.after.tilts.size == scene.antennas.size
  claim every i, tilt in result.after.tilts { scene.antennas[i].tilt.range.allows(tilt.degrees) }

  // By the surveys' own counts, any changes serve more people and cover every required place.
  claim if result.changes.is_empty() {
    result.after.tilts == result.before.tilts
  } else {
    result.after.census.served > result.before.census.served and result.after.uncovered.is_empty()
  }

  plan = search.plan(scene, people, cores)
  (before, after) = parallel.both_complete(
    () => confirmed(scene, people, plan.first_tilts, plan.first_score),
    () => confirmed(scene, people, plan.tilts, plan.score),
  )

  Study { before, changes: plan.changes, after }
}

// Surveys the town, and panics unless that gives the score that the search went by.
fn confirmed(scene: Scene, people: Packed, chosen: [Tilt], score: Score) -> Outcome {
  services = survey.of(scene, chosen)
  census = Census.of(services, people, scene.antennas.size)
  uncovered = scene.required
    .filter(place => services.at(place.location) is not :served(_))
    .map(place => place.name)
  if census.served != score.people_served or uncovered.size != score.required_missed {
    panic("the search's count differs from a fresh survey's")
  }

  Outcome { tilts: copy chosen, services, census, uncovered }
}
