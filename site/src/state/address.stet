// The page's address says which level is open, so a level can be linked to, and Back works.
import router
import ../rules/levels
import ../rules/recipe
import ./game
import ./hand
import ./progress

pub fn go_to(id: Str) {
  if id != game.level.id { router.push("?level={id}") }
}

task follow_address {
  restart on router.url

  asked = router.query("level")
  id = asked else progress.last_level
  found = levels.find(id) else recipe.from_id(id)?.level()
  level = found else levels.all[0]
  hand.cancel()
  game.open(level)
  if asked is not none and found is none {
    game.say("That link doesn't lead to a puzzle, so here is the first one.")
  }

  // Without this, going Back to the bare address would reopen the level that was just left.
  if asked is none { router.replace("?level={level.id}") }
}
