// What a reload keeps of the arrangements that links replaced.
import random
import test_tabs { BrowserTab }
import ./player { cluster, open_quiet_tab, place, saved_by, sleep_through, stuck_link }
import ./rules/board { Place }
import ./rules/helpers { undo_all }
import ./rules/levels

with test_tabs

// The last two are to my own arrangement, and to one with nothing moved or turned.
const links: List<Text> = [
  stuck_link,
  "/?level=bell&a=125065342045",
  "/?level=bell&a=000062000000",
  "/?level=bell&a=000000000000",
]

// It's checked after every event that this is the arrangement on show.
fn places(tab: BrowserTab) -> List<Place> { saved_by(tab).arrangement("bell") }

// What Undo would lead back through after a reload, oldest first and ending with what's on show.
fn kept_by(tab: BrowserTab) -> List<List<Place>> { undo_all(saved_by(tab).reopen(levels.all[0])) }

data Entry { places: List<Place>, is_by_link: Bool }

// Every arrangement that Undo and Redo can reach. `own` is the one that I last made, other than by
// opening, undoing or redoing a link.
data Model { entries: List<Entry>, at: Size = 0, own: Size = 0 }

fn Model.add(edit self, entry: Entry) {
  if entry.places == @entries[@at].places { return }
  @entries.truncate(@at + 1)
  @entries.push(entry)
  @at += 1
  if not entry.is_by_link { @own = @at }
}

fn Model.go_to(edit self, at: Int) {
  if not 0 <= at < @entries.size { return }
  @own = if @entries[max(at, @at)].is_by_link { min(@own, at) } else { at }
  @at = at
}

fn Model.reloaded(self) -> Model {
  var next = Model { entries: [] }
  for at in @own..=@at {
    if at < @at and @entries[at].places.all(place => place == :tray(0)) { continue }
    if next.entries.is_empty() { next.entries.push(@entries[at]) } else { next.add(@entries[at]) }
  }

  next
}

test "a reload keeps all that links replaced, back to the last change of any other kind" {
  set_time_limit(120s)
  tab = open_quiet_tab("mine")
  place(tab, 2, 5, 1)
  tab.reload()
  var model = Model { entries: [Entry { places: places(tab), is_by_link: false }] }
  var rng = random.new(each(1, 2, 3))
  for _ in 0..50 {
    match rng.below(12) {
      0..=2 => {
        tab.visit(links[rng.below(links.size)])
        model = model.reloaded()
        model.add(Entry { places: places(tab), is_by_link: true })
      }
      3 => {
        tab.press_in(cluster(rng.between(1, 4)), ["r", "delete", "h", "e"][rng.below(4)])
        model.add(Entry { places: places(tab), is_by_link: false })
      }
      4 => {
        for level in ["dice", "bell"] { tab.visit("/?level={level}") }
        model = model.reloaded()
      }
      5..=8 => {
        tab.press("ctrl+z")
        model.go_to(model.at - 1)
      }
      else => {
        tab.press("ctrl+shift+z")
        model.go_to(model.at + 1)
      }
    }

    expect places(tab) == model.entries[model.at].places
    expect kept_by(tab) == model.reloaded().entries.map(entry => entry.places)
  }
}

test "whoever only opens, undoes and redoes links never loses their own, whatever two tabs do" {
  set_time_limit(120s)
  tabs = [open_quiet_tab("shared"), open_quiet_tab("shared")]
  place(tabs[0], 2, 5, 1)
  mine = places(tabs[0])

  // Undoing my own move would be a change of another kind.
  for tab in tabs { tab.reload() }
  var rng = random.new(each(1, 2, 3))
  for _ in 0..40 {
    tab = tabs[rng.below(2)]
    match rng.below(10) {
      0 | 1 => tab.visit(links[rng.below(links.size)])
      2 => tab.reload()
      3..=6 => tab.press("ctrl+z")
      else => tab.press("ctrl+shift+z")
    }

    expect kept_by(tab)[0] == mine
  }
}

test "a tab that slept through my move and a link over it still leads back to that move" {
  (asleep, elsewhere) = (open_quiet_tab("shared"), open_quiet_tab("elsewhere"))
  place(asleep, 1, 1, 1)
  place(elsewhere, 2, 5, 1)
  elsewhere.visit(stuck_link)
  sleep_through(asleep, elsewhere)
  asleep.click("Undo")
  expect player.counts(asleep) == "0 0 0 0 1 2 1"
}

test "another tab's link leaves my earlier moves there to undo, and is kept when it's redone" {
  tab = open_quiet_tab("shared")
  place(tab, 2, 5, 1)
  open_quiet_tab("shared").visit(stuck_link)
  for _ in 0..2 { tab.click("Undo") }
  expect player.counts(tab) == "0 0 0 0 0 0 0"
  for _ in 0..2 { tab.click("Redo") }
  tab.reload()
  tab.click("Undo")
  expect player.counts(tab) == "0 0 0 0 1 2 1"
}
