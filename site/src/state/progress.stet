// The player's progress, which is kept in the browser.
import storage
import ../rules/bookmark { Bookmark }
import ../rules/collection { Collection, Find, Reward, Score }
import ../rules/levels { Level }
import ../rules/round { Round }
import ../rules/saved { Saved }

live store = storage.slot("bell-curve", Saved())

// This has a slot of its own, so that no move saves over it, even in a tab that still has an
// earlier version of the page open.
live collection = storage.slot("bell-curve-ways", Collection())

pub live last_level = @store.value.last_level
pub live solved_count = levels.all.count(level => is_solved(level.id))
pub live total = @collection.value.score(levels.all)

pub fn is_solved(id: Str) -> Bool { @store.value.is_solved(id) }

pub fn bookmark(id: Str) -> Bookmark { @store.value.bookmark(id) }

pub fn reopen(take level: Level) -> Round { @store.value.reopen(level) }

pub fn finds(id: Str) -> List<Find> { @collection.value.finds(id) }

pub fn score(level: Level) -> Score { @collection.value.score([level]) }

// The next level that isn't solved, going round to the first if it has to.
pub fn next_unsolved(after: Str) -> Level? {
  start = (levels.all.find_where(level => level.id == after) else -1) + 1
  (levels.all[start..] + levels.all[..start]).first_where(level => not is_solved(level.id))
}

pub fn note_visit(id: Str) { @store.change(saved => saved.note_visit(id)) }

pub fn note_arrangement(round: Round) { @store.change(saved => saved.note_arrangement(round)) }

pub fn note_win(round: Round) -> Reward? {
  @store.change(saved => saved.note_win(round))
  @collection.change(kept => kept.note_win(round))
}

// A tab that the browser has put to sleep isn't told what the others save meanwhile.
task catch_up_on_waking {
  loop {
    await Window.wait_for(["focus", "pageshow"])
    @store.read_again()
    @collection.read_again()
  }
}
