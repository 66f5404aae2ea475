// What a link replaced, and how long Undo leads back to it.
import random
import test_tabs { BrowserTab, css, open_tab }
import ./player {
  cluster, counts, is_helped, message, open_quiet_tab, own_counts, picture, place, saved_by,
  sleep_through, stuck_counts, stuck_link, winning_link, with_my_own,
}
import ./rules/board { Place }
import ./rules/helpers { undo_all }
import ./rules/levels

with test_tabs

test "a link replaces what I had, as one move to undo and redo" {
  tab = with_my_own()
  mine = picture(tab)
  if each(false, true) { player.choose_level(tab, "Two Dice") }
  tab.visit(stuck_link)
  expect counts(tab) == stuck_counts
  tab.click("Undo")
  expect counts(tab) == own_counts and picture(tab) == mine and tab.is_disabled("Undo")
  tab.click("Redo")
  expect counts(tab) == stuck_counts
}

type Detour = reload | other_level | same_link | broken_link | new_tab | no_move

test "until my next move, one Undo brings mine back, wherever I've been since the link" {
  var tab = with_my_own()
  tab.visit(stuck_link)
  if each(false, true) {
    for look in ["Undo", "Redo"] { tab.click(look) }
  }

  match Detour.all[each(0..Detour.all.size)] {
    :reload => tab.reload()
    :other_level => {
      player.choose_level(tab, "Two Dice")
      tab.press("h")
      expect tab.is_enabled("Undo")
      tab.back()
    }
    :same_link => tab.visit(stuck_link)
    :broken_link => tab.visit("/?level=bell&a=1")
    :new_tab => {
      tab.close()
      tab = open_quiet_tab("mine")
    }
    :no_move => {
      for _ in 0..2 { tab.press_in(cluster(4), "enter") }
      tab.reload()
    }
  }

  expect counts(tab) == stuck_counts
  tab.click("Undo")
  expect counts(tab) == own_counts and tab.is_disabled("Undo") and is_helped(tab)
  tab.reload()
  expect counts(tab) == own_counts and tab.is_disabled("Undo")
}

test "each of several links is one move, so mine is still there behind them" {
  tab = with_my_own()
  tab.visit(stuck_link)
  tab.visit(winning_link)
  tab.reload()
  for wanted in [stuck_counts, own_counts] {
    tab.click("Undo")
    expect counts(tab) == wanted
  }

  expect tab.is_disabled("Undo")
}

test "undoing the second of two links leaves mine behind the first, through a reload" {
  tab = with_my_own()
  tab.visit(stuck_link)
  tab.visit(winning_link)
  tab.click("Undo")
  tab.reload()
  expect counts(tab) == stuck_counts
  tab.click("Undo")
  expect counts(tab) == own_counts and tab.is_disabled("Undo")
}

test "any other change ends the keeping of mine, even one that's undone" {
  tab = with_my_own()
  tab.visit(stuck_link)
  for key in [each("r", "h", "e"), "ctrl+z"] { tab.press_in(cluster(3), key) }
  tab.reload()
  expect counts(tab) == stuck_counts and tab.is_disabled("Undo")
}

test "choosing a way ends the keeping of mine only if that changes the frame" {
  tab = with_my_own()
  tab.visit(winning_link)
  player.pour(tab)
  changes_the_frame = each(false, true)
  if changes_the_frame { tab.visit(stuck_link) }
  tab.click(css("button.ways"))
  tab.click("Way 1, with no star")
  tab.reload()
  expect counts(tab) == "1 2 4 5 4 2 1" and tab.is_disabled("Undo") == changes_the_frame
  if not changes_the_frame {
    tab.click("Undo")
    expect counts(tab) == own_counts
  }
}

test "a workshop puzzle keeps what a link replaced too, with no word of help" {
  tab = open_quiet_tab("mine")
  tab.visit("/?level=curve-3353124-2")
  (mine, linked) = ("1 2 1 0 0 0 0", "3 3 5 3 1 2 4")
  always(
    () => not is_helped(tab),
    () => {
      place(tab, 1, 1, 1)
      expect counts(tab) == mine
      tab.visit("/?level=curve-3353124-2&a=025356233021074")
      for look in ["Undo", "Redo"] { tab.click(look) }
      tab.reload()
      expect counts(tab) == linked
      tab.click("Undo")
      expect counts(tab) == mine
      tab.reload()
      expect tab.is_disabled("Undo") and tab.is_disabled("Redo")
    },
  )
}

test "a link is a move in a new browser too, but opening it again leaves none to undo" {
  tab = open_tab(stuck_link)
  expect tab.is_enabled("Undo")
  tab.visit(stuck_link)
  expect counts(tab) == stuck_counts and tab.is_disabled("Undo")
}

test "a link with an empty frame doesn't clear the help of what it replaced" {
  tab = open_quiet_tab("mine")
  player.hint_until_it_matches(tab)
  tab.visit("/?level=bell&a=000000000000")
  if each(false, true) { tab.reload() }
  expect not is_helped(tab)
  tab.click("Undo")
  expect message(tab) == "Every bin matches. Release the beads!" and is_helped(tab)
}

// The last two are to my own arrangement, and to one with nothing moved or turned.
const links: List<Text> = [
  stuck_link,
  winning_link,
  "/?level=bell&a=000062000000",
  "/?level=bell&a=000000000000",
]

// It's checked after every event that this is the arrangement on show.
fn places(tab: BrowserTab) -> List<Place> { saved_by(tab).bookmark("bell").places }

// What Undo would lead back through after a reload, oldest first and ending with what's on show.
fn kept_by(tab: BrowserTab) -> List<List<Place>> { undo_all(saved_by(tab).reopen(levels.all[0])) }

data Entry { places: List<Place>, is_by_link: Bool }

// Every arrangement that Undo and Redo can reach. `own` is the one that I last made, other than by
// opening, undoing or redoing a link.
data Model { entries: List<Entry>, at: Size = 0, own: Size = 0 }

fn Model.add(edit self, entry: Entry) {
  if entry.places == @entries[@at].places { return }
  @entries.truncate(@at + 1)
  @entries.push(entry)
  @at += 1
  if not entry.is_by_link { @own = @at }
}

fn Model.go_to(edit self, at: Int) {
  if not 0 <= at < @entries.size { return }
  @own = if @entries[max(at, @at)].is_by_link { min(@own, at) } else { at }
  @at = at
}

fn Model.reloaded(self) -> Model {
  var next = Model { entries: [] }
  for at in @own..=@at {
    if at < @at and @entries[at].places.all(place => place == :tray(0)) { continue }
    if next.entries.is_empty() { next.entries.push(@entries[at]) } else { next.add(@entries[at]) }
  }

  next
}

test "a reload keeps all that links replaced, back to the last change of any other kind" {
  set_time_limit(120s)
  tab = with_my_own()
  tab.reload()
  var model = Model { entries: [Entry { places: places(tab), is_by_link: false }] }
  var rng = random.new(each(1, 2, 3))
  for _ in 0..50 {
    match rng.below(12) {
      0..=2 => {
        tab.visit(links[rng.below(links.size)])
        model = model.reloaded()
        model.add(Entry { places: places(tab), is_by_link: true })
      }
      3 => {
        tab.press_in(cluster(rng.between(1, 4)), ["r", "delete", "h", "e"][rng.below(4)])
        model.add(Entry { places: places(tab), is_by_link: false })
      }
      4 => {
        for level in ["dice", "bell"] { tab.visit("/?level={level}") }
        model = model.reloaded()
      }
      5..=8 => {
        tab.press("ctrl+z")
        model.go_to(model.at - 1)
      }
      else => {
        tab.press("ctrl+shift+z")
        model.go_to(model.at + 1)
      }
    }

    expect places(tab) == model.entries[model.at].places
    expect kept_by(tab) == model.reloaded().entries.map(entry => entry.places)
  }
}

test "whoever only opens, undoes and redoes links never loses their own, whatever two tabs do" {
  set_time_limit(120s)
  tabs = [open_quiet_tab("shared"), open_quiet_tab("shared")]
  place(tabs[0], 2, 5, 1)
  mine = places(tabs[0])

  // Undoing my own move would be a change of another kind.
  for tab in tabs { tab.reload() }
  var rng = random.new(each(1, 2, 3))
  for _ in 0..40 {
    tab = tabs[rng.below(2)]
    match rng.below(10) {
      0 | 1 => tab.visit(links[rng.below(links.size)])
      2 => tab.reload()
      3..=6 => tab.press("ctrl+z")
      else => tab.press("ctrl+shift+z")
    }

    expect kept_by(tab)[0] == mine
  }
}

test "a tab that slept through my move and a link over it still leads back to that move" {
  (asleep, elsewhere) = (open_quiet_tab("shared"), open_quiet_tab("elsewhere"))
  place(asleep, 1, 1, 1)
  place(elsewhere, 2, 5, 1)
  elsewhere.visit(stuck_link)
  sleep_through(asleep, elsewhere)
  asleep.click("Undo")
  expect counts(asleep) == own_counts
}

test "another tab's link leaves my earlier moves there to undo, and is kept when it's redone" {
  tab = with_my_own(browser: "shared")
  open_quiet_tab("shared").visit(stuck_link)
  for _ in 0..2 { tab.click("Undo") }
  expect counts(tab) == "0 0 0 0 0 0 0"
  for _ in 0..2 { tab.click("Redo") }
  tab.reload()
  tab.click("Undo")
  expect counts(tab) == own_counts
}

test "undoing another tab's Undo of a link brings the link back, with mine kept behind it" {
  first = with_my_own()
  first.visit(stuck_link)
  second = open_quiet_tab("mine")
  second.click("Undo")
  expect counts(first) == own_counts and counts(second) == own_counts
  first.click("Undo")
  expect counts(first) == stuck_counts and counts(second) == stuck_counts
  second.reload()
  second.click("Undo")
  expect counts(second) == own_counts
}
