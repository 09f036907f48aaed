// Playing by keyboard.
import test_tabs { BrowserTab, css, open_tab }
import ./keys
import ./playing { how_many, pick, texts, win }

with test_tabs

fn after(tab: BrowserTab, key: Str) -> Text {
  tab.press(key)
  texts(tab, ".place h2")[0]
}

test "the arrows walk the ice, and stop at its ends" {
  tab = open_tab("/")
  tab.focus(css("#place-58"))
  expect after(tab, "down") == "The foot"
  expect after(tab, "up") == "Dove to Zephyr"
  expect after(tab, "right") == "Zephyr"
  expect after(tab, "right") == "Zephyr"
  expect after(tab, "left") == "Yarrow"
  expect after(tab, "down") == "Vole to Yarrow"
  expect after(tab, "left") == "Vole and Wolf"
  expect tab.is_focused(css("#place-51"))
}

test "from the first valley only Right leads to another, and not with Alt" {
  tab = open_tab("/")
  pick(tab, "Alder")
  tab.focus(css("#place-0"))
  for key in ["left", "up", "alt+right"] { expect after(tab, key) == "Alder" }
  expect after(tab, "right") == "Aster"
}

test "letters count, flag and ask, but do no more than the buttons can" {
  tab = open_tab("/")
  for key in ["c", "b"] { tab.press(key) }
  expect texts(tab, ".stops strong") == ["10 stops left"] and how_many(tab, ".pennant") == 0
  pick(tab, "Jay")
  for key in ["c", "c", "r"] { tab.press(key) }
  expect texts(tab, ".stops strong, .planted.red") == ["9 stops left", "Jay"]
  tab.press("b")
  expect texts(tab, ".planted.blue") == ["Jay"]
  tab.press("g")
  expect how_many(tab, ".saying") == 1
}

test "letters do nothing under a dialog, or once the game is over" {
  tab = open_tab("/")
  pick(tab, "Jay")
  tab.click("How to play")
  tab.press("c")
  tab.click("Back to the ice")
  expect texts(tab, ".stops strong") == ["10 stops left"] and how_many(tab, ".first-step") == 1

  win(tab)
  tab.press("g")
  expect how_many(tab, ".fan, .first-step") == 0
}

test "Enter after asking the guide keeps her stop" {
  tab = open_tab("/")
  tab.focus(css("#place-58"))
  expect after(tab, "g") == "Lark to Yarrow"
  expect after(tab, "enter") == "Lark to Yarrow"
}

test "on the map, the focus is on the selected place after any key" {
  set_time_limit(120s)
  tab = open_tab("/")
  tab.focus(css("#place-58"))
  for arrow in ["up", "left", "right", "down"] {
    for key in keys.commands.flat_map(command => [arrow, command.keys, "enter"]) {
      tab.press(key.replace("mod", "ctrl"))
      expect tab.is_focused(css(".marker[aria-pressed=true]"))
    }
  }
}

test "a button that selects a place keeps the focus" {
  tab = open_tab("/")
  tab.focus(css("#place-58"))
  for button in ["Ask the guide", "Go to The foot"] {
    tab.press_in(button, "enter")
    expect tab.is_focused(button)
  }
}

test "a held key plants its flag once" {
  tab = open_tab("/")
  pick(tab, "Jay")
  tab.key_down("b")
  for _ in 0..2 {
    tab.key_repeat("b")
    expect texts(tab, ".planted.blue") == ["Jay"]
  }
}
