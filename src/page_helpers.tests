// What the scenes share for using a page and reading it back.
import test_server
import test_tabs { BrowserTab, css }
import server/scenarios { checkpoint, wait }
import ../share/days { march }
import ../share/joining { anyone_may_join }
import ./helpers { invited, mailed_code }

// ## Signing in

pub fn join_by_form(tab: BrowserTab, name: Str) {
  if not anyone_may_join {
    _ = invited(name)
    return sign_in_by_form(tab, name, "a-password")
  }

  tab.click("Create an account")
  tab.type("Email", "{name}@example.com")
  tab.type("Name", name)
  tab.type("Password", "a-password")
  since = checkpoint()
  tab.click("Join")
  tab.type("Code", mailed_code(name, since))
  tab.click("Join")
}

pub fn sign_in_by_form(tab: BrowserTab, name: Str, password: Str) {
  tab.type("Email", "{name}@example.com")
  tab.type("Password", password)
  tab.click("Sign in")
}

// ## The planner

pub fn choose(tab: BrowserTab, dates: [Int]) {
  for date in dates { tab.click(days.label(march(date))) }
}

pub fn captions(tab: BrowserTab, dates: [Int]) -> List<Text> {
  dates.map(date => tab.texts(css("#verdict-{march(date)}")).join(""))
}

// A button that's disabled takes no press.
pub fn try_pressing(tab: BrowserTab, target: Str) {
  if not tab.is_disabled(target) { tab.click(target) }
}

// Presses a button that saves, and then every control on that screen, whatever it is, checking that
// `shown` never changes. It does so again after half a minute, when a busy form's own buttons come
// back. The save then succeeds or fails.
pub fn press_all_while_saving(tab: BrowserTab, button: Str, is_saved: Bool, shown: fn() -> Text) {
  (before, always) = (shown(), test_server.every_time)
  tab.set_network(
    if is_saved { :lost_reply(always) } else { :lost_request(always) },
    only: "/_calls/",
  )
  tab.click(button)
  for _ in 0..2 {
    tab.focus("Sign out")
    for _ in 0..tab.count(css("main :is(a, button, input, select)")) {
      tab.press("tab")
      if tab.count(css("main :focus")) == 0 { break }
      tab.press(if tab.count(css("[type=checkbox]:focus")) == 1 { "space" } else { "enter" })
      expect shown() == before
    }

    // This one is in the header, and leads to the screen that it's on.
    if tab.count(css("nav [aria-current]")) == 1 { tab.click(css("nav [aria-current]")) }
    expect shown() == before
    wait(40s)
  }

  tab.set_network(:ok)
  wait(1m)
}

// ## Tables

// Searches the screen's table, and returns one column of the rows that are found.
pub fn search(tab: BrowserTab, words: Str, column: Int) -> List<Text> {
  tab.type(css("input[type=search]"), words)
  wait(1s)
  tab.texts(css("tbody tr:has(button) > :nth-child({column})"))
}

// Reads each row off the screen, apart from its initials and its last cell, which has the buttons.
// All of those words have to find it, and so does each cell.
pub fn check_rows_are_found(tab: BrowserTab, count: Int) {
  rows = tab.texts(css("tbody tr"))
  expect rows.size == count
  for i, row in rows {
    _ = search(tab, "", column: 1)
    place = "tbody tr:nth-child({i + 1})"
    var cells = tab.texts(css("{place} > :not(:last-child)"))
    cells[0] = Text(cells[0][tab.texts(css("{place} .avatar")).join("").size..])
    for words in cells + [cells.join(" ")] {
      _ = search(tab, words, column: 1)
      expect tab.texts(css("tbody tr")).has(row)
    }
  }
}

// ## Phones

pub fn fits_a_phone(tab: BrowserTab, parts: Str) -> Bool {
  boxes = tab.bounding_boxes(css(parts))
  not boxes.is_empty() and boxes.all(box => box.x >= 0.0 and box.x + box.width <= 360.0)
}
