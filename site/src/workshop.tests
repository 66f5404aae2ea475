import test_tabs { BrowserTab, css, open_tab }
import ./player { message, tallies, whereabouts, win_by_hints }

with test_tabs

fn draw(tab: BrowserTab, heights: [Int]) {
  for column, height in heights { tab.type("Height of bin {column + 1}", "{height}") }
}

fn summary(tab: BrowserTab) -> Text { tab.texts(css(".summary")).join("") }

test "a drawn curve becomes a puzzle, and its link gives a friend the same clusters" {
  tab = open_tab("/")
  tab.click("Workshop")
  draw(tab, [5, 4, 3, 2, 2, 3, 1])
  expect summary(tab).starts_with("20 beads, glued into ")
  expect tab.count(css(".spot[data-color]")) == 20
  tab.click("Play this curve")
  expect tallies(tab) == "0/5 0/4 0/3 0/2 0/2 0/3 0/1"
  tab.click("Copy link")
  expect tab.is_visible("Link copied") and (tab.copied() else "").ends_with(tab.address())
  friend = open_tab(tab.address(), browser: "friend")
  for number in 1..=4 {
    expect whereabouts(friend, number) == whereabouts(tab, number)
  }
}

// rules/pinned_puzzles.tests pins this link too, but doesn't run the page's own JavaScript.
test "the page cuts the very clusters that a link has always given" {
  tab = open_tab("/?level=curve-4555555-layers-tips-27")
  for index, shape in [
    "sky, sky under violet under jade, amber, rows of 3, 1, 1",
    "coral under amber, coral under amber, coral, rows of 2, 3",
    "jade, sky under jade under sky, rows of 2, 1, 1",
    "coral, jade under amber under coral, rows of 2, 1, 1",
    "coral, amber under coral, amber, rows of 2, 2",
    "violet under violet under violet, sky, rows of 1, 1, 2",
    "jade under sky under violet, violet, rows of 2, 1, 1",
    "jade under sky, jade under amber, rows of 1, 2, 1",
  ] {
    expect whereabouts(tab, index + 1) == "Cluster {index + 1}, columns of {shape}, in the tray"
  }

  expect tab.texts(css("#sideways .tally")) == ["0/6", "0/5", "0/7", "0/5", "0/5", "0/6"]
}

test "pressing a spot raises or lowers its bin to there" {
  tab = open_tab("/")
  tab.click("Workshop")
  slider = "Height of bin 1"
  box = tab.bounding_box(slider)
  for height in [5, 2, 4, 1, 3] {
    tab.point_at(slider, box.width / 2.0, box.height * (5.5 - F64(height)) / 5.0)
    tab.pointer_down()
    tab.pointer_up()
    expect tab.value(slider) == "{height}"
  }
}

test "a curve that can't be cut can't be played, and the page says what to try" {
  tab = open_tab("/")
  tab.click("Workshop")
  draw(tab, [1, 1, 1, 1, 1, 1, 1])
  expect summary(tab)
    == "No crooked clusters were found for this curve. Try raising its lowest bins."
  expect tab.is_disabled("Play this curve")
  tab.click("Surprise me")
  expect tab.is_enabled("Play this curve")
  tab.click("Close")
  expect tab.address() == "/?level=bell"
}

test "a workshop puzzle can have layers and tip, and the next one does too" {
  tab = open_tab("/")
  tab.click("Workshop")
  tab.click("Colored layers")
  tab.click("Tip it sideways too")
  tab.click("Play this curve")
  expect tab.count(css("#upright .slot[data-color=coral]")) == 7
  expect tab.count(css("#sideways .slot")) == 19
  win_by_hints(tab)
  expect message(tab) == "Exact! All 19 beads landed where they should."
  first = tab.address()
  tab.click("Try a new curve")
  expect tab.address() != first and tab.address().contains("-layers-tips-")
  tab.click("Levels")
  expect player.totals(tab) == "0 of 15 solved, 0 of 34 ways, 0 stars"
}

test "a link to a curve that can't be cut opens the first level" {
  tab = open_tab("/?level=curve-1111111-0")
  expect message(tab) == "That link doesn't lead to a puzzle, so here is the first one."
}

test "a curve that's being drawn is still there after Escape" {
  tab = open_tab("/")
  tab.click("Workshop")
  draw(tab, [5, 4, 3, 2, 2, 3, 1])
  tab.press("escape")
  tab.click("Workshop")
  expect tab.value("Height of bin 1") == "5"
}

// The heights and the switches, as in "1245421 false true".
fn drawing(tab: BrowserTab) -> Text {
  heights = List.filled_by(7, column => tab.value("Height of bin {column + 1}")).join("")
  "{heights} {tab.is_checked("Colored layers")} {tab.is_checked("Tip it sideways too")}"
}

type Stroke = raise_a_bin | flatten | add_layers | add_tipping | surprise
type Exit = escape | close | reload | other_level | other_curve

test "every change to a drawing is kept, however the workshop is left" {
  set_time_limit(120s)
  tab = open_tab("/")
  tab.click("Workshop")
  untouched = drawing(tab)
  match Stroke.all[each(0..Stroke.all.size)] {
    :raise_a_bin => tab.type("Height of bin 7", "3")
    :flatten => draw(tab, [1, 1, 1, 1, 1, 1, 1])
    :add_layers => tab.click("Colored layers")
    :add_tipping => tab.click("Tip it sideways too")
    :surprise => tab.click("Surprise me")
  }

  drawn = drawing(tab)
  expect drawn != untouched
  for exit in Exit.all {
    match exit {
      :escape => tab.press("escape")
      :close => tab.click("Close")
      :reload => tab.reload()
      :other_level => tab.visit("/?level=dice")
      :other_curve => tab.visit("/?level=curve-5432231-tips-99999")
    }

    tab.click("Workshop")
    expect drawing(tab) == drawn
  }
}

test "with no drawing left unplayed, the workshop starts from the open puzzle's curve" {
  tab = open_tab("/")
  tab.click("Workshop")
  draw(tab, [5, 4, 3, 2, 2, 3, 3])
  tab.click("Play this curve")
  for (link, curve) in [
    ("curve-5432231-tips-99999", "5432231 false true"),
    ("dice", "1245421 false false"),
  ] {
    tab.visit("/?level={link}")
    tab.click("Workshop")
    expect drawing(tab) == curve
  }
}

test "a curve gets the same answer, whatever seed the workshop opens with" {
  set_time_limit(120s)
  tab = open_tab("/")
  for _ in 0..8 {
    tab.click("Workshop")
    draw(tab, [1, 1, 2, 3, 2, 1, 1])
    expect tab.is_disabled("Play this curve")
    draw(tab, [3, 3, 5, 3, 1, 2, 4])
    expect tab.is_enabled("Play this curve")
    tab.click("Play this curve")
    expect tallies(tab) == "0/3 0/3 0/5 0/3 0/1 0/2 0/4"
    friend = open_tab(tab.address(), browser: "friend")
    expect friend.count(css(".cluster")) == tab.count(css(".cluster"))
    for number in 1..=tab.count(css(".cluster")) {
      expect whereabouts(friend, number) == whereabouts(tab, number)
    }

    friend.close()
  }
}
