// Follows the links that the page shows.
import test_tabs { css }
import server/scenarios
import ./example { example_committee }
import ./main { play }

test "the header's Plan link opens the plan from every screen" with scenarios, test_tabs {
  play(() => {
    (sue, ann, _) = example_committee()
    for (member, screen) in [
      (copy ann, "/subjects"), (copy ann, "/album"), (copy ann, "/subjects/1"),
      (copy ann, "/account"), (copy sue, "/years"), (copy sue, "/people"),
    ] {
      tab = member.open_tab(screen)
      tab.click("Plan")
      expect tab.address() == "/" and tab.texts(css("h1")) == ["Stamps for the coming years"]
      expect tab.texts(css("nav [aria-current=page]")) == ["Plan"]
      tab.close()
    }
  })
}
