// The Share arrangement and Copy link buttons, and the links that they give.
import test_tabs { BrowserTab, css, open_tab, wait }
import ./player { cluster, counts, get_stuck, message, open_quiet_tab, picture, stuck_link }
import ./rules/levels
import ./state/copying { Copier }

with test_tabs

const button = "Share arrangement"

// A link without its site.
fn address_of(link: Str) -> Text {
  expect link.starts_with("http")
  "/{link.split('/').list()[3..].join("/")}"
}

fn shared_by(tab: BrowserTab) -> Text {
  tab.set_clipboard("")
  tab.click(button)
  address_of(tab.copied() else "")
}

test "the button copies a link and says so, and a friend gets the very same arrangement" {
  tab = open_tab("/")
  expect tab.is_disabled(button)
  tab.press_in(cluster(3), "r")
  expect tab.is_disabled(button)
  tab.press("ctrl+z")
  get_stuck(tab)
  link = shared_by(tab)
  expect link == stuck_link and tab.is_visible("Link to this arrangement copied")
  expect tab.address() == "/?level=bell" and not player.is_helped(tab)
  friend = open_tab(link, browser: "friend")
  expect picture(friend) == picture(tab) and counts(friend) == "1 2 3 3 1 0 0"
}

test "every level's link gives its arrangement, on that level" {
  set_time_limit(120s)
  (tab, friend) = (open_quiet_tab("mine"), open_quiet_tab("friend"))
  for level in levels.all {
    tab.visit("/?level={level.id}")
    for _ in 0..2 { tab.press("h") }
    tab.press_in(cluster(3), "r")
    friend.visit(shared_by(tab))
    expect friend.address() == tab.address() and picture(friend) == picture(tab)
  }
}

test "the button works by keyboard" {
  tab = open_quiet_tab("mine")
  get_stuck(tab)
  tab.press_in("Levels", "shift+tab")
  expect tab.is_focused(button)
  tab.press(each("enter", "space"))
  expect address_of(tab.copied() else "") == stuck_link
}

test "a cluster in hand goes back first" {
  set_time_limit(120s)
  tab = open_tab("/")
  player.steer(tab, 3, 5, 1)
  expect tab.is_disabled(button)
  tab.press("escape")
  get_stuck(tab)
  wait(300ms)
  before = picture(tab)
  number = each(3, 4)
  if each(false, true) {
    player.steer(tab, number, 2, 1)
    expect picture(tab) != before
    tab.click(button)
  } else {
    player.carry(tab, number, 5.0, 2.0)
    expect picture(tab) != before
    tab.press_in(button, "enter")
    tab.pointer_up()
  }

  expect address_of(tab.copied() else "") == stuck_link
  expect picture(tab) == before and tab.count(css(".in-hand")) == 0
}

test "the button is disabled during a pour, and after a miss it gives the arrangement glued" {
  tab = open_quiet_tab("mine")
  tab.set_frame_rate(10)
  tab.visit("/?level=tipping")
  player.build(tab, player.tipping_sideways_miss)
  built = picture(tab)
  tab.click("Release")
  for _ in 0..6 {
    expect tab.is_disabled(button)
    wait(1s)
  }

  wait(2s)
  miss = "Not yet. Upright, every bin matches. Sideways, 1 bin is short and 2 bins have too many."
  friend = open_tab(shared_by(tab), browser: "friend")
  expect message(tab) == miss and picture(friend) == built
  player.pour(friend)
  expect message(friend) == miss
}

test "a workshop puzzle's arrangement is shared, and Copy link still gives the puzzle alone" {
  tab = open_quiet_tab("mine")
  tab.visit("/?level=curve-3353124-2")
  player.hint_until_it_matches(tab)
  link = shared_by(tab)
  friend = open_tab(link, browser: "friend")
  expect picture(friend) == picture(tab) and picture(friend).size == 5
  expect not player.is_helped(friend)
  player.pour(friend)
  expect message(friend) == "Exact! All 21 beads landed where they should."
  expect shared_by(friend) == link
  for sender in [tab, friend] {
    sender.click("Copy link")
    third = open_tab(address_of(sender.copied() else ""), browser: "third")
    expect third.address() == "/?level=curve-3353124-2" and counts(third) == "0 0 0 0 0 0 0"
  }
}

test "sharing what hints built, and opening that in an empty frame, is no way to a star" {
  tab = open_quiet_tab("mine")
  player.hint_until_it_matches(tab)
  link = shared_by(tab)
  tab.click("Empty the frame")
  tab.visit(link)
  player.pour(tab)
  expect player.score(tab) == "1 of 6 ways 0 stars"
}

data Refusing {}

Refusing is Copier {
  fn write(self, _text: Str) -> Copier.write { :refused }
}

test "if the browser won't copy, the link is shown to copy by hand" with Copier = Refusing {} {
  tab = open_tab("/")
  get_stuck(tab)
  tab.click(button)
  expect tab.is_focused("Link") and not tab.is_visible("Link to this arrangement copied")
  friend = open_tab(address_of(tab.value("Link")), browser: "friend")
  tab.press("escape")
  expect picture(friend) == picture(tab) and tab.is_focused(button)
}

test "if the browser won't copy, Copy link points to the address bar" with Copier = Refusing {} {
  tab = open_tab("/?level=curve-3353124-2")
  tab.click("Copy link")
  expect tab.is_visible("This browser wouldn't copy it. The link is in the address bar.")
  expect tab.count(css("dialog")) == 0 and not tab.is_visible("Link copied")
}
