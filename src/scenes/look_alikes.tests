// Anyone can join under any name, so only an address tells two people apart.
import test_tabs { BrowserTab, css }
import server/scenarios { TestClient }
import ../account { signed_in }
import ../fixtures { fuel_run }
import ../main { play }
import ../people
import ../runs

with scenarios, test_tabs

const driver = "dave.thompson@outbackhaulage.com.au"
const stranger = "dave.thompson@outbackhaulage.net"

fn admin_of_two_daves() -> TestClient {
  admin = signed_in("admin")
  for email in [driver, stranger] {
    admin.send(Server.people.invite("Dave Thompson", email, :driver))
  }

  admin
}

// Nothing in `frame` is cut off, and the address is between the window's sides.
fn expect_whole(tab: BrowserTab, frame: Str, address: Str, width: Int) {
  expect tab.has_text(css(frame), address)
  expect not tab.overflows_horizontally(css("html, {frame}, {frame} :not(.sr-only)"))
  for box in tab.bounding_boxes(css(frame)) {
    expect 0.0 <= box.x and box.x + box.width <= F64(width)
  }
}

test "People shows two addresses whole on a phone, though they only differ at the end" {
  set_time_limit(120s)
  play(() => {
    tab = admin_of_two_daves().open_tab("/people")
    for width in [320, 390] {
      tab.resize(width, 800)
      for address in [driver, stranger] { expect_whole(tab, ".list li", address, width) }
    }
  })
}

test "Make admin asks first, with the name and the address, and changes only that account" {
  play(() => {
    admin = admin_of_two_daves()
    tab = admin.open_tab("/people")
    tab.click("Make {stranger} admin")
    expect tab.has_text(css("dialog"), "Dave Thompson") and tab.has_text(css("dialog"), stranger)
    expect not tab.has_text(css("dialog"), driver)

    answer = each("Cancel", "Make admin")
    tab.click(css("dialog button", text: answer))
    roles = admin.send(Server.people.list()).map(person => "{person.email} {person.role.name}")
    expected = if answer == "Cancel" { "driver" } else { "admin" }
    expect roles.sorted() == ["admin@example.com admin", "{driver} driver", "{stranger} {expected}"]
  })
}

// ## Any address

// Each place where staff choose someone by their address.
pub type Screen = people | make_admin | driver_picker

type Length = Int where 1 <= it <= 60
type Width = Int where 320 <= it <= 1_280

fn expect_whole_on(screen: Screen, name: Str, address: Str, width: Int) {
  admin = signed_in("admin")
  admin.send(Server.people.invite(name, address, :driver))
  run_id = admin.send(Server.runs.create(fuel_run()))
  tab = admin.open_tab(if screen is :driver_picker { "/runs/{run_id}" } else { "/people" })
  tab.resize(width, 800)
  match screen {
    :people => expect_whole(tab, ".list li", address, width)
    :make_admin => {
      tab.click("Make {address} admin")
      expect_whole(tab, "dialog", address, width)
    }
    :driver_picker => {
      tab.type("Add a driver", "@")
      expect_whole(tab, "[role=listbox]", address, width)
    }
  }
}

// Neither has anywhere that a line would break by itself.
test "an address of any length is whole, wherever it's shown and however wide the screen" (
  screen: Screen,
  name: Length,
  mailbox: Length,
  domain: Length,
  width: Width,
) {
  set_time_limit(120s)
  address = "{"w".repeat(mailbox)}@{"m".repeat(domain)}.com.au"
  play(() => expect_whole_on(screen, "W".repeat(name), address, width))
}

test "a very long address is whole wherever staff choose by it, on the smallest phone" {
  set_time_limit(120s)
  address = "{"w".repeat(60)}@{"m".repeat(60)}.{"m".repeat(60)}.com.au"
  play(
    () => expect_whole_on(each(:people, :make_admin, :driver_picker), "W".repeat(60), address, 320)
  )
}
