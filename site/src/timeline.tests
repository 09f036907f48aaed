// The descent, once the game is over.
import test_tabs { BrowserTab, css, open_tab, wait }
import ./land/atlas { Atlas }
import ./playing { how_many, spot_of, texts, win }

with test_tabs

fn watch() -> BrowserTab {
  tab = open_tab("/")
  tab.set_frame_rate(5)
  win(tab)
  tab
}

fn year(tab: BrowserTab) -> Int {
  tab.value("Year").to_int() else panic("a slider has a number")
}

fn dots(tab: BrowserTab, selector: Str) -> Int {
  (tab.attribute(css(selector), "d") else "").bytes.count(byte => byte == 'M')
}

// The blue, red and plain stones that the tally says are at the foot.
fn tally(tab: BrowserTab) -> List<Int> {
  texts(tab, ".tally")[0].replace(",", "").words().list().filter_map(word => word.to_int())
}

test "the descent plays by itself, pauses, ends and plays again" {
  tab = watch()
  expect texts(tab, ".tally") == ["At the foot: 0 blue, 0 red, 0 plain"]
  wait(4s)
  tab.click("Pause")
  paused = year(tab)
  expect 108 <= paused <= 120
  wait(2s)
  expect year(tab) == paused

  tab.click("Play")
  wait(21s)
  expect texts(tab, ".year") == ["Year 700"]
  tab.click("Replay")
  expect year(tab) == 0 and tab.is_visible("Pause")
}

test "once the ice is full, a century brings the foot's whole load" {
  tab = watch()
  tab.type("Year", "600")
  expect tab.is_visible("Play")
  before = tally(tab)
  tab.type("Year", "700")
  after = tally(tab)
  expect after[0] - before[0] == 55
  expect after.sum() - before.sum() == 1780

  // Seven centuries shed 7 × 55 blue stones and 7 × 14 red, to the next whole dot.
  expect dots(tab, ".heap .blue-stones") * 5 == after[0]
  expect dots(tab, ".heap .blue-stones") + dots(tab, ".riding .blue-stones") == 77
  expect dots(tab, ".heap .red-stones") + dots(tab, ".riding .red-stones") == 20
  expect (how_many(tab, ".trail.blue"), how_many(tab, ".trail.red")) == (2, 1)
  expect (tab.attribute(css(".trail.red"), "d") else "").starts_with("M{spot_of(tab, "Vole")}Q")
}

// Where the first dot of a path is. "M12.5 30h0" is a dot at x = 12.5 and y = 30.
fn first_dot(tab: BrowserTab, selector: Str) -> (F64, F64) {
  (x, y) = (tab.attribute(css(selector), "d") else "").replace("M", "").cut('h').0.cut(' ')
  (x.to_float() else panic("a dot has an x"), y?.to_float() else panic("a dot has a y"))
}

test "a boulder on the page moves away from its outcrop, year by year" {
  set_time_limit(120s)
  tab = watch()
  vole = Atlas(9).spot(26)
  var last_distance = 0.0
  for year in 3..=24 {
    tab.type("Year", "{year}")
    (x, y) = first_dot(tab, ".riding .red-stones")
    distance = (x - vole.x).hypot(y - vole.y)

    // The ice moves 20 units in seven and a half years, and a boulder rides a little to one side.
    expect distance > last_distance and (distance - F64(year) * 20.0 / 7.5).abs() < 4.0
    last_distance = distance
  }
}

test "the rubble at the start has the shares of the count at the foot" {
  tab = open_tab("/")
  expect ["blue", "red", "plain"].map(kind => dots(tab, ".rubble .{kind}-stones")) == [36, 9, 855]
  expect how_many(tab, ".trail, .riding") == 0
}

test "with reduced motion, the descent waits at its end" {
  tab = open_tab("/")
  tab.set_reduced_motion(true)
  win(tab)
  expect year(tab) == 700 and tab.is_visible("Replay")
}
