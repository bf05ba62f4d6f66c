// A dispatcher ticks the stops where the convoy must pull in.
import test_tabs { css }
import server/scenarios
import ../fixtures { fuel_run, glendambo, pimba, quick_convoy, stopping_at }
import ../main { play }
import ./helpers/run_form { edit_form, run_again, tick, ticked }
import ./helpers/run_page { drawn_stops }

with scenarios, test_tabs

test "the preview follows “Must stop”, and a removed row takes that tick with it" {
  play(() => {
    convoy = quick_convoy(fuel_run(stopping_at([])))
    tab = edit_form(convoy)
    scores_decide = "The drivers' scores will decide where the convoy pulls in"
    expect tab.has_text(css(".landscape"), "can be done with 2 stops. {scores_decide}.")
    for number in [1, 2] { tab.click(tick(:must_stop, number)) }
    expect tab.has_text(
      css(".landscape"),
      "can be done with 3 stops. {scores_decide}, apart from each “Must stop”.",
    )
    expect drawn_stops(tab) == ["Pimba", "Glendambo", "Coober Pedy"]
    tab.click("Save")
    expect convoy.run().details.route == stopping_at([pimba, glendambo])
    expect convoy.run().plan == some([1, 2, 4])

    tab.click("Edit")
    tab.click("Remove stop 1")
    tab.click("Save")
    stops = copy convoy.run().details.route.stops
    expect stops.map(stop => stop.must_stop) == [true, false, false, false]
    expect stops[0].name == "Glendambo" and stops[0].minutes == 200
    expect drawn_stops(tab) == ["Glendambo", "Coober Pedy"]
  })
}

test "running a route again copies its must stops, and a row that's added isn't one" {
  play(() => {
    convoy = quick_convoy(fuel_run(stopping_at([pimba])))
    convoy.dee.send(convoy.post())
    tab = run_again(convoy)
    expect ticked(tab, :must_stop) == [1]
    tab.click("Add a stop before stop 1")
    tab.click("Add a stop")
    expect ticked(tab, :must_stop) == [2]

    for number in [7, 1] { tab.click("Remove stop {number}") }
    tab.type("Leaves on", "2027-03-11")
    tab.click("Create run")
    expect convoy.later_run().details.route == stopping_at([pimba])
  })
}

test "a must stop that's renamed stays one, until it's called a different place" {
  play(() => {
    convoy = quick_convoy(fuel_run(stopping_at([pimba])))
    convoy.dee.send(convoy.post())
    convoy.dee.send(convoy.withdraw())
    tab = edit_form(convoy)
    tab.type("Stop 1", "Woomera")
    expect ticked(tab, :must_stop) == [1]

    tab.click("It's a different place")
    expect ticked(tab, :must_stop) == [] and drawn_stops(tab) == ["Glendambo", "Coober Pedy"]
    tab.click("Save")
    expect convoy.run().details.route.stops.map(stop => stop.must_stop) == List.filled(5, false)
  })
}

test "a “Must stop” that's been set or cleared outlasts a reload" {
  play(() => {
    convoy = quick_convoy(fuel_run(stopping_at([pimba])))
    tab = convoy.dee.open_tab(each(convoy.copy_address(), convoy.edit_address()))
    for number in [1, 3] { tab.click(tick(:must_stop, number)) }
    tab.reload()
    expect ticked(tab, :must_stop) == [3] and not tab.is_checked(tick(:can_sleep, 3))
  })
}

test "on a phone, each row shows both ticks with their labels, and nothing overlaps" {
  set_time_limit(120s)
  play(() => {
    convoy = quick_convoy(fuel_run(stopping_at([pimba])))
    tab = edit_form(convoy)
    tab.type("Stop 1", "Woomera")  // That adds a remark to its row.
    for width in [320, 390] {
      tab.resize(width, 800)
      expect tab.texts(css(".ticks label")).join(", ")
        == List.filled(5, "Can sleep here, Must stop").join(", ")
      boxes = tab.bounding_boxes(css(".places label, .places button"))
      for i, box in boxes {
        expect box.x >= 0.0 and box.x + box.width <= F64(width)
        expect boxes[..i].all(earlier => not earlier.overlaps(box))
      }

      expect not tab.overflows_horizontally(css(".places"))
      expect not tab.overflows_horizontally(css("html"))
    }
  })
}
