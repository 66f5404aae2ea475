// The list of a level's ways.
import test_tabs { BrowserTab, css, open_tab, wait }
import ./player {
  Arrangement, bell_other_way, bell_same_way, bell_win, build, is_helped, open_quiet_tab, picture,
  picture_of, pour, score, tipping_other_way, tipping_win,
}

with test_tabs

const ways_button = css("button.ways")

fn listed(tab: BrowserTab) -> List<Text> {
  List.filled_by(tab.count(css("dialog li")), at => {
    item = "dialog li:nth-child({at + 1})"
    if tab.count(css("{item} button")) == 0 { "blank" } else { tab.name_of(css("{item} button")) }
  })
}

fn is_described_as(tab: BrowserTab, way: Str, level: Str, wanted: Arrangement) -> Bool {
  tab.attribute(way, "aria-description") == picture_of(level, wanted).join(". ")
}

fn choose(tab: BrowserTab, way: Str) {
  tab.click(ways_button)
  tab.click(way)
}

test "unfound ways are blanks that are all alike" {
  tab = open_quiet_tab("mine")
  tab.click("0 of 6 ways, 0 stars")
  expect tab.texts(css("dialog li")) == List.filled(6, tab.texts(css("dialog li"))[0])
  expect tab.count(css("dialog li :is(svg, button)")) == 0
}

test "ways are listed in the order found, and choosing one is help and one move" {
  tab = open_quiet_tab("mine")
  tab.visit("/?level=tipping")
  build(tab, tipping_win)
  pour(tab)
  for key in ["ctrl+z", "h"] { tab.press(key) }
  player.hint_until_it_matches(tab)
  pour(tab)
  tab.click(ways_button)
  expect listed(tab) == ["Way 1, with a star", "Way 2, with no star"]
  expect tab.count(css("li:first-child .star.lit")) == 1 and tab.count(css("li .star")) == 1
  expect is_described_as(tab, "Way 1, with a star", "tipping", tipping_win)
  expect is_described_as(tab, "Way 2, with no star", "tipping", tipping_other_way)
  tab.click("Way 1, with a star")
  expect tab.count(css("dialog")) == 0 and picture(tab) == picture_of("tipping", tipping_win)
  tab.click("Undo")
  expect picture(tab) == picture_of("tipping", tipping_other_way)
  tab.click("Empty the frame")
  choose(tab, "Way 2, with no star")
  expect is_helped(tab)
  pour(tab)
  expect score(tab) == "2 of 2 ways 1 star"
}

// The picture of the first way, with each bead as its color's initial.
fn drawn(tab: BrowserTab) -> List<Text> {
  frame = tab.bounding_box(css("li:first-child .picture rect"))
  var rows = List.filled(6, List.filled(7, "."))
  for color in ["coral", "sky", "amber", "jade"] {
    for box in tab.bounding_boxes(css("li:first-child .marble[data-color={color}]")) {
      row = ((box.y + box.height / 2.0 - frame.y) / frame.height * 6.0).floor()
        .to_int_clamped(-1, 6)
      column =
        ((box.x + box.width / 2.0 - frame.x) / frame.width * 7.0).floor().to_int_clamped(-1, 7)
      rows[row][column] = color.first_bytes(1)
    }
  }

  rows.map(row => row.join(""))
}

test "a way's picture is the arrangement that first won by it" {
  tab = open_tab("/")
  for arrangement in [bell_win, bell_same_way, bell_other_way] {
    build(tab, arrangement)
    pour(tab)
    tab.click("Find another way")
  }

  tab.reload()
  tab.click(ways_button)
  expect listed(tab)
    == ["Way 1, with a star", "Way 2, with a star", "blank", "blank", "blank", "blank"]
  expect drawn(tab) == ["...a...", "..aaa..", "....a..", "..jj.s.", "cccjsss", ".ccjj.."]
}

test "no way can be chosen until a pour is over" {
  tab = open_quiet_tab("mine")
  build(tab, bell_win)
  pour(tab)
  tab.press("f")
  build(tab, bell_other_way)
  tab.click("Release")
  tab.click(ways_button)
  expect tab.is_disabled("Way 1, with a star")
    and tab.is_visible("None can be chosen until the pour is over.")
  wait(3s)
  expect tab.is_enabled("Way 1, with a star") and tab.is_enabled("Way 2, with a star")
}

test "the keyboard can open the ways and choose one" {
  tab = open_quiet_tab("mine")
  build(tab, bell_win)
  pour(tab)
  tab.press("f")
  for key in ["shift+tab", "enter", "tab", "enter"] { tab.press(key) }
  expect picture(tab) == picture_of("bell", bell_win) and tab.is_focused(ways_button)
}

test "choosing the way that's in the frame already is still help, and ends another tab's pour" {
  (tab, other) = (open_quiet_tab("shared"), open_quiet_tab("shared"))
  build(tab, bell_win)
  pour(tab)
  tab.click("Undo")
  tab.click("Release")
  choose(other, "Way 1, with a star")
  expect is_helped(tab) and is_helped(other) and tab.is_enabled("Release")
}

test "the ways close when Back opens another level" {
  tab = open_quiet_tab("mine")
  player.choose_level(tab, "Two Dice")
  tab.click(ways_button)
  expect listed(tab).size == 4
  tab.back()
  expect tab.count(css("dialog")) == 0
}
