// What a reload keeps of the arrangements that links replaced, with steps that are drawn at random.
import random
import test_tabs { BrowserTab }
import ./player { cluster, open_quiet_tab, picture, place, stuck_link }

with test_tabs

// The last two are to my own arrangement, and to one with nothing moved or turned.
const links: List<Text> = [
  stuck_link,
  "/?level=bell&a=125065342045",
  "/?level=bell&a=000062000000",
  "/?level=bell&a=000000000000",
]

type Picture = List<Text>

// The arrangements that Undo would go through after a reload, oldest first and ending with the one
// in the frame. It looks in a browser of its own, so that the tab is left as it is.
fn kept_by(tab: BrowserTab, onlooker: BrowserTab) -> List<Picture> {
  onlooker.store(:local, "bell-curve", tab.stored(:local, "bell-curve"), is_heard: false)
  onlooker.reload()
  var seen: List<Picture> = [picture(onlooker)]
  while onlooker.is_enabled("Undo") {
    onlooker.click("Undo")
    seen.push(picture(onlooker))
  }

  seen.reversed()
}

data Entry { picture: Picture, is_by_link: Bool }

// Every arrangement that Undo and Redo can reach. `own` is the one that I last made, other than by
// opening, undoing or redoing a link, and `untouched` isn't worth keeping.
data Model { untouched: Picture, entries: List<Entry>, at: Size = 0, own: Size = 0 }

fn Model.add(edit self, entry: Entry) {
  if entry.picture == @entries[@at].picture { return }
  @entries.truncate(@at + 1)
  @entries.push(entry)
  @at += 1
  if not entry.is_by_link { @own = @at }
}

fn Model.go_to(edit self, at: Int) {
  if not 0 <= at < @entries.size { return }
  @own = if @entries[max(at, @at)].is_by_link { min(@own, at) } else { at }
  @at = at
}

fn Model.reloaded(self) -> Model {
  var next = Model { untouched: @untouched, entries: [] }
  for at in @own..=@at {
    if at < @at and @entries[at].picture == @untouched { continue }
    if next.entries.is_empty() { next.entries.push(@entries[at]) } else { next.add(@entries[at]) }
  }

  next
}

test "a reload keeps all that links replaced, back to the last change of any other kind" {
  set_time_limit(120s)
  (tab, onlooker) = (open_quiet_tab("mine"), open_quiet_tab("onlooker"))
  untouched = picture(tab)
  place(tab, 2, 5, 1)
  tab.reload()
  var model = Model { untouched, entries: [Entry { picture: picture(tab), is_by_link: false }] }
  var rng = random.new(each(1, 2, 3))
  for _ in 0..50 {
    match rng.below(12) {
      0..=2 => {
        tab.visit(links[rng.below(links.size)])
        model = model.reloaded()
        model.add(Entry { picture: picture(tab), is_by_link: true })
      }
      3 => {
        tab.press_in(cluster(rng.between(1, 4)), ["r", "delete", "h", "e"][rng.below(4)])
        model.add(Entry { picture: picture(tab), is_by_link: false })
      }
      4 => {
        for level in ["dice", "bell"] { tab.visit("/?level={level}") }
        model = model.reloaded()
      }
      5..=8 => {
        tab.press("ctrl+z")
        model.go_to(model.at - 1)
      }
      else => {
        tab.press("ctrl+shift+z")
        model.go_to(model.at + 1)
      }
    }

    expect picture(tab) == model.entries[model.at].picture
    expect kept_by(tab, onlooker) == model.reloaded().entries.map(entry => entry.picture)
  }
}

test "whoever only opens, undoes and redoes links never loses their own, whatever two tabs do" {
  set_time_limit(120s)
  tabs = [open_quiet_tab("shared"), open_quiet_tab("shared")]
  onlooker = open_quiet_tab("onlooker")
  place(tabs[0], 2, 5, 1)
  mine = picture(tabs[0])

  // Undoing my own move would be a change of another kind.
  for tab in tabs { tab.reload() }
  var rng = random.new(each(1, 2, 3))
  for _ in 0..40 {
    tab = tabs[rng.below(2)]
    match rng.below(10) {
      0 | 1 => tab.visit(links[rng.below(links.size)])
      2 => tab.reload()
      3..=6 => tab.press("ctrl+z")
      else => tab.press("ctrl+shift+z")
    }

    expect kept_by(tab, onlooker)[0] == mine
  }
}
