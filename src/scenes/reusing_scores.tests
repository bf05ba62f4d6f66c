// A driver is offered the scores that they gave the same stops on other runs.
import calls { Seen }
import test_tabs { css }
import server/scenarios { wait }
import ../fixtures { ingomar, new_convoy, pimba }
import ../main { play }
import ../runs

with scenarios, test_tabs

const offer = "Use those scores"

test "a driver brings their scores along from another run" {
  play(() => {
    first = new_convoy()
    first.ann.send(first.score(ingomar, :food, 4))
    tab = first.ann.open_tab(first.next_run().address())
    expect tab.is_visible("You've scored 1 of these stops on other runs.")
    tab.click(offer)
    expect tab.attribute("4 stars for food at Ingomar", "aria-pressed") == "true"
    expect tab.is_visible("Your scores are filled in. Change any that you like.")
    expect not tab.is_visible(offer)
  })
}

test "the offer is only made to a driver with earlier scores, and never for more than it can fill" {
  play(() => {
    earlier = new_convoy()
    earlier.like([pimba, ingomar])
    convoy = earlier.next_run()
    expect not convoy.bo.open_tab(convoy.address()).is_visible(css(".card"))

    tab = convoy.ann.open_tab(convoy.address())
    expect tab.texts(css(".card p")) == ["You've scored 2 of these stops on other runs."]
    tab.click("2 stars for shade at Pimba")
    expect tab.texts(css(".card p")) == ["You've scored 1 of these stops on other runs."]
    tab.click(offer)
    expect tab.texts(css(".card p")) == ["There's nothing to fill in from other runs."]
  })
}

test "the offer's card stays until a reload if the earlier run is deleted, with nothing to fill in" {
  play(() => {
    earlier = new_convoy()
    earlier.like([pimba])
    tab = earlier.ann.open_tab(earlier.next_run().address())
    expect tab.texts(css(".card p")) == ["You've scored 1 of these stops on other runs."]
    earlier.dee.send(Server.runs.delete(Seen.of(earlier.run().version)))
    wait(20s)
    expect tab.texts(css(".card p")) == ["There's nothing to fill in from other runs."]
    expect not tab.is_visible(offer)
    tab.reload()
    expect tab.is_visible(css(".scorecard")) and tab.count(css(".card")) == 0
  })
}
