// Keeps the day or the visit in the address, so that it can be shared and Back returns to the one
// before.
import router
import ./game
import ./neighborhood { Neighborhood }
import ./puzzles/august { Day }
import ./puzzles/series { Visit }
import ./save

live requested = asked_for()

pub fn go_to(next: Neighborhood) {
  if next != game.here { router.push(link_to(next)) }
}

pub fn asked_for() -> Neighborhood? {
  if router.query("visit") is some(slug) and Visit.from_slug(slug) is some(visit) {
    return :visit(visit)
  }

  :day(try Day.of(try router.query("day")?.to_int()))
}

fn link_to(next: Neighborhood) -> Href {
  match next {
    :day(day) => "?day={day}"
    :visit(visit) => "?visit={visit.slug()}"
  }
}

task follow_address {
  restart on @requested

  next = asked_for() else {
    await save.wait_for_recovery()
    return router.replace(link_to(save.latest))
  }

  if next != game.here { game.open(next) }
}
