// The page's address says which level is open, so a level can be linked to, and Back works. A
// link may hold an arrangement too, as in "?level=bell&a=125100000045".
import browser
import router
import ../rules/levels
import ../rules/recipe
import ../rules/sharing
import ./game
import ./hand
import ./progress

pub fn go_to(id: Str) {
  if id != game.level.id { router.push("?level={id}") }
}

pub fn link_to_puzzle() -> Text { window.location.href }

pub fn link_to_arrangement() -> Text {
  page = "{window.origin}{window.location.pathname}"
  "{page}?level={game.level.id}&a={sharing.write(game.board)}"
}

task follow_address {
  restart on router.url

  // Only this task replaces the address, and opening the level again would forget a link's move.
  if router.arrival == :replaced { return }
  asked = router.query("level")
  shared = router.query("a")
  id = asked else progress.last_level
  found = levels.find(id) else recipe.from_id(id)?.level()
  level = found else levels.all[0]
  hand.cancel()
  game.open(level)
  if asked is not none and found is none {
    game.say("That link doesn't lead to a puzzle, so here is the first one.")
    return
  }

  if asked is not none and shared is some(text) { game.receive(text) }

  // Without this, going Back to the bare address would reopen the level that was just left, and a
  // reload would put a link's arrangement in again.
  if asked is none or shared is not none { router.replace("?level={level.id}") }
}
