// Follows the example in README.md, step by step.
import test_tabs { css }
import server/scenarios
import ./account { engineer }
import ./logbook { choose_file }
import ./main { play }
import ./on_screen { question, tick_and_accept }
import ./sample_logbook { example, example_drains }

with scenarios, test_tabs

test "the example ends with the left toe drain above its band, at a flow that only looks ordinary" {
  set_time_limit(3m)
  play(() => {
    tab = engineer().open_tab("/")
    tab.click("Setup")
    choose_file(tab, example)
    for name in example_drains() { tab.click("Add {name} as a drain") }
    expect tab.has_text(css(".summary"), "520 readings in 104 rounds")
    tab.click("Copy them in")

    tick_and_accept(tab, :all)
    expect question(tab).starts_with(
      "Outside the band that the others would make: Left toe drain, Dec 2, 2024: 10.15 L/min at 201.38 m. Hanging on one reading afterward: 6."
    )
    tab.click("Accept anyway")
    expect tab.is_visible("Nothing is waiting for review.")

    tab.click("Report")
    tab.type("Lake level (m)", "201")
    tab.type("Flow of Left toe drain", "16")
    expect tab.has_text(css("form"), "Above its band Normal here is 7.47 to 11.16.")
    tab.click("Report round")

    tab.click("Drains")
    expect tab.texts(css(".drain-card:first-child :is(h2, .badge, .flow-figure, .basis, .remark)"))
      == [
        "Left toe drain",
        "Above its band",
        "16.00 L/min at 201.00 m",
        "Normal at this level is 7.47 to 11.16.",
        "This flow only looks ordinary. Flows like it have been normal with the lake 3.91 m higher, at 204.91 m.",
      ]
  })
}
