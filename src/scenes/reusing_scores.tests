// A driver is offered the scores that they gave the same stops on other runs.
import test_tabs { css }
import server/scenarios
import ../fixtures { ingomar, new_convoy, pimba }
import ../main { play }

with scenarios, test_tabs

const offer = "Use those scores"

test "a driver brings their scores along from another run" {
  play(() => {
    first = new_convoy()
    first.ann.send(first.score(ingomar, :food, 4))
    tab = first.ann.open_tab(first.next_run().address())
    expect tab.is_visible("You've scored 1 of these stops on other runs.")
    tab.click(offer)
    expect tab.attribute("4 stars for food at Ingomar", "aria-pressed") == "true"
    expect tab.is_visible("Your scores are filled in. Change any that you like.")
    expect not tab.is_visible(offer)
  })
}

test "the offer is only made to a driver with earlier scores, and never for more than it can fill" {
  play(() => {
    earlier = new_convoy()
    earlier.like([pimba, ingomar])
    convoy = earlier.next_run()
    expect not convoy.bo.open_tab(convoy.address()).is_visible(css(".card"))

    tab = convoy.ann.open_tab(convoy.address())
    expect tab.texts(css(".card p")) == ["You've scored 2 of these stops on other runs."]
    tab.click("2 stars for shade at Pimba")
    expect tab.texts(css(".card p")) == ["You've scored 1 of these stops on other runs."]
    tab.click(offer)
    expect tab.texts(css(".card p")) == ["There's nothing to fill in from other runs."]
  })
}
