// Keeps the day in the address, so that it can be shared and Back returns to the day before.
import router
import ./game
import ./puzzles/august { Day }
import ./save

live requested = router.query("day")

pub fn go_to(day: Day) {
  if day != game.day { router.push("?day={day}") }
}

pub fn in_address() -> Day? { Day.of(try router.query("day")?.to_int()) }

task follow_address {
  restart on @requested

  day = in_address() else {
    await save.wait_for_recovery()
    return router.replace("?day={save.progress.latest_day}")
  }

  if day != game.day { game.open(day) }
}
