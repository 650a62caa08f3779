import test_tabs { BrowserTab, css, role }
import server/scenarios { TestClient, anonymous, wait }
import ./helpers {
  book_march, change_home, home_named, invited, joined, laid_out, resident, signed_in, try_march,
}
import ./main { play }
import ./people

fn adjoining(manager: TestClient, name: Str) -> Text {
  ids = copy home_named(manager, name).details.neighbors
  manager.send(Server.homes.list())
    .filter(it => ids.has(it.id))
    .map(it => Text(it.details.name))
    .join(" ")
}

test "a new building has no homes, and only a manager can list them or lay it out" with scenarios {
  play(() => {
    expect signed_in("admin").send(Server.homes.list()).is_empty()
    ann = joined("ann")
    expect ann.send(Server.homes.list()) fails e and e.kind is :forbidden

    // access.tests can't try this one, so here are the same kinds of caller.
    laying_out = Server.homes.lay_out(2, 2)
    ((clerk, _), (leaver, leaver_id)) = (invited("clerk", :manager), invited("left", :manager))
    signed_in("admin").send(Server.people.set_disabled(leaver_id, true))
    expect ann.send(laying_out) fails e and e.kind is :forbidden
    expect anonymous().send(laying_out) fails e and e.kind is :signed_out
    expect leaver.send(laying_out) fails e and e.kind is :signed_out
    clerk.send(laying_out)
  })
}

test "in a block, homes adjoin through walls and floors, but not at corners" with scenarios {
  play(() => {
    manager = signed_in("admin")
    manager.send(Server.homes.lay_out(10, 4))
    expect adjoining(manager, "2B") == "1B 2A 2C 3B"
    expect adjoining(manager, "1D") == "1C 2D"
    expect adjoining(manager, "9A") == "8A 9B 10A"
    expect manager.send(Server.homes.lay_out(2, 2)) fails e
      and e.message == "This building already has homes."
  })
}

test "a wall is added and removed on both of its sides" with scenarios {
  play(() => {
    manager = laid_out()
    (top_left, top_right) = (home_named(manager, "3A").id, home_named(manager, "3C").id)
    _ = manager.send(Server.homes.add(Details {
      name: "Loft",
      floor: 4,
      neighbors: [top_left, top_left],
    }))

    expect adjoining(manager, "3A") == "2A 3B Loft"
    expect home_named(manager, "Loft").details.neighbors == [top_left]

    change_home(manager, "Loft", loft => { loft.neighbors = [top_right] })
    expect adjoining(manager, "3A") == "2A 3B" and adjoining(manager, "3C") == "2C 3B Loft"

    manager.send(Server.homes.remove(Seen.of(home_named(manager, "Loft"))))
    expect home_named(manager, "3C").details.neighbors.size == 2
  })
}

test "a home can't take another's name, or adjoin itself or one that's gone" with scenarios {
  play(() => {
    manager = laid_out()
    expect manager.send(Server.homes.add(Details { name: " 2b" })) fails e
      and e.message == "There's already a home called 2b."
    id = copy home_named(manager, "1A").id
    expect change_home(manager, "1A", home => home.neighbors.push(id)) fails e
      and e.message == "A home can't adjoin itself."
    expect change_home(manager, "1A", home => home.neighbors.push("gone")) fails e
      and e.message == "One of the adjoining homes has been removed."
  })
}

// ## Through the page

test "a manager lays out the building, and the drawing has each wall once"
    with scenarios, test_tabs {
  play(() => {
    tab = signed_in("admin").open_tab("/building")
    tab.type("Floors", "2")
    tab.type("Homes on each floor", "2")
    tab.click("Lay out")
    expect tab.is_visible("Add 4 homes?")
    tab.click("Add them")
    expect tab.texts(css(".tile strong")) == ["2A", "2B", "1A", "1B"]
    expect tab.count(css(".elevation > svg path")) == 4
    for wall in ["2A adjoins 2B", "2A adjoins 1A", "2B adjoins 1B", "1A adjoins 1B"] {
      expect tab.count(role(:img, wall)) == 1
    }
  })
}

test "a manager adds a home, renames it and removes it" with scenarios, test_tabs {
  play(() => {
    manager = laid_out()
    tab = manager.open_tab("/building")
    tab.click("Add a home")
    tab.type("Name", "3a")
    tab.type("Floor", "4")
    choose_neighbor(tab, "3B")
    tab.click("Add")
    expect tab.is_visible("There's already a home called 3a.")
    tab.type("Name", "4A")
    tab.click("Add")
    expect adjoining(manager, "3B") == "2B 3A 3C 4A"

    tab.click("Edit 4A")
    tab.type("Name", "Loft")
    tab.type("Its own weekly limit", "1")
    tab.click("Save")
    expect home_named(manager, "Loft").details.own_limit == 1

    tab.click("Edit Loft")
    tab.click("Remove home")
    tab.click("Remove")
    expect adjoining(manager, "3B") == "2B 3A 3C" and not tab.is_visible("Edit Loft")
  })
}

test "a form that was left open doesn't undo a wall that another manager has added"
    with scenarios, test_tabs {
  play(() => {
    manager = laid_out()
    tab = manager.open_tab("/building")
    tab.click("Edit 1A")
    tab.type("Its own weekly limit", "2")
    corner = copy home_named(manager, "1A").id
    change_home(manager, "2B", home => home.neighbors.push(corner))
    wait(3s)

    // The first press only points out the other manager's change.
    tab.click("Save")
    tab.click("Save")
    expect adjoining(manager, "1A") == "1B 2A 2B"
    expect home_named(manager, "1A").details.own_limit == 2
  })
}

test "a new home can still be added after a neighbor that was chosen for it is removed"
    with scenarios, test_tabs {
  play(() => {
    manager = laid_out()
    tab = manager.open_tab("/building")
    tab.click("Add a home")
    tab.type("Name", "4A")
    choose_neighbor(tab, "3A")
    manager.send(Server.homes.remove(Seen.of(home_named(manager, "3A"))))
    wait(5s)
    tab.click("Add")
    expect tab.is_visible("One of the adjoining homes has been removed.")

    tab.click("Remove: Removed home")
    tab.click("Add")
    expect home_named(manager, "4A").details.neighbors.is_empty()
  })
}

// 3A is a wall that's being added, 1B one that 1A has already, and 2C has nothing to do with it.
test "a home's form saves just the walls that it shows, whichever home is removed meanwhile"
    with scenarios, test_tabs {
  set_time_limit(5m)
  (opener, button) = each(("Add a home", "Add"), ("Edit 1A", "Save"))
  removed = each("3A", "1B", "2C")
  play(() => {
    manager = laid_out()
    tab = manager.open_tab("/building")
    tab.click(opener)
    tab.type("Name", "Loft")
    for name in ["3A", "3C"] { choose_neighbor(tab, name) }
    manager.send(Server.homes.remove(Seen.of(home_named(manager, removed))))
    wait(5s)

    if tab.is_visible("Remove: Removed home") { tab.click("Remove: Removed home") }
    shown = ["1B", "2A", "3A", "3C"].filter(name => tab.is_visible("Remove: {name}"))

    // Removing 1B changed 1A's walls too, so the form asks whose to keep.
    tab.click(button)
    if opener == "Edit 1A" and removed == "1B" {
      tab.click("Keep mine")
      tab.click(button)
    }

    expect tab.count(css("dialog form")) == 0
    expect adjoining(manager, "Loft") == shown.join(" ") and shown.has("3C")
  })
}

const wall_box = "Shares a wall or a floor with"
const not_picked = "Pick a home from the list, or clear this text."

test "a home isn't saved while a wall is typed and not picked" with scenarios, test_tabs {
  play(() => {
    manager = laid_out()
    book_march(resident(manager, "di", "3C"), [15, 16, 17])
    tab = manager.open_tab("/building")
    tab.click("Edit 2A")
    tab.type("Its own weekly limit", "2")
    tab.type(wall_box, "2C")
    tab.click("Save")
    expect tab.is_visible(not_picked)
    expect tab.value(wall_box) == "2C" and tab.value("Its own weekly limit") == "2"
    expect adjoining(manager, "2A") == "1A 2B 3A"
      and home_named(manager, "2A").details.own_limit is none

    choose_neighbor(tab, "2C")
    expect not tab.is_visible(not_picked)
    tab.click("Save")
    expect adjoining(manager, "2A") == "1A 2B 2C 3A"
      and home_named(manager, "2A").details.own_limit == 2
    expect try_march(resident(manager, "ann", "2A"), [18])
      .starts_with("Thu, Mar 18 would give 2C more than 3 noisy days")
  })
}

test "a home isn't added while a wall is typed and not picked, unless it's just a space"
    with scenarios, test_tabs {
  play(() => {
    manager = laid_out()
    tab = manager.open_tab("/building")
    tab.click("Add a home")
    tab.type("Name", "4A")
    tab.type("Floor", "4")
    for typed in ["3A", "9Z"] {
      tab.type(wall_box, typed)
      tab.click("Add")
      expect tab.is_visible(not_picked) and manager.send(Server.homes.list()).size == 9
    }

    tab.type(wall_box, " ")
    tab.click("Add")
    expect home_named(manager, "4A").details == Details { name: "4A", floor: 4 }
  })
}

// The last two are just spaces.
const wall_texts: List<Text> = ["3C", "3", "2B", "9Z", " 3c ", "", " \u{3000}"]

type WallText = Int where 0 <= it < 7
type WallStep = enter_text(WallText) | dismiss_text(WallText) | pick | remove_chip | backspace

fn wall_chips(tab: BrowserTab) -> Text {
  ["1A", "1B", "1C", "2A", "2B", "2C", "3A", "3B", "3C"]
    .filter(name => tab.is_visible("Remove: {name}"))
    .join(" ")
}

test "whatever is done with the walls, a home's form saves all that it shows, or stays and says why" (
  is_new: Bool,
  rounds: [[WallStep; 2]; 3],
) with scenarios, test_tabs {
  set_time_limit(5m)
  play(() => {
    manager = laid_out()
    tab = manager.open_tab("/building")
    tab.click(if is_new { "Add a home" } else { "Edit 2A" })
    tab.type("Name", "Loft")
    before = manager.send(Server.homes.list())
    for steps in rounds {
      for step in steps {
        match step {
          :enter_text(i) => tab.type(wall_box, wall_texts[i])
          :dismiss_text(i) => {
            tab.type(wall_box, wall_texts[i])
            if tab.count(role(:option)) > 0 { tab.press("escape") }
          }
          :pick => if tab.texts(role(:option)).first() is some(name) {
            tab.click(role(:option, name))
          }
          :remove_chip => if tab.is_visible("Remove: 3A") { tab.press_in("Remove: 3A", "enter") }
          :backspace => tab.press_in(wall_box, "backspace")
        }
      }

      (chips, typed) = (wall_chips(tab), tab.value(wall_box))
      tab.press_in("Name", "enter")
      if typed.chars.all(c => c is ' ' | '\u{3000}') {
        expect tab.count(css("dialog form")) == 0 and adjoining(manager, "Loft") == chips
        return
      }

      expect tab.is_visible(not_picked) and manager.send(Server.homes.list()) == before
      expect (wall_chips(tab), tab.value(wall_box), tab.value("Name")) == (chips, typed, "Loft")
    }
  })
}

fn choose_neighbor(tab: BrowserTab, name: Str) {
  tab.type(wall_box, name)
  tab.click(role(:option, name))
}
