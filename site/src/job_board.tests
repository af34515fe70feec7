import test_tabs { BrowserTab, css }
import ./helpers { open_step }

with test_tabs

fn jobs_that_are(tab: BrowserTab, state: Str) -> List<Text> {
  tab.texts(css(".task[data-state={state}]"))
}

test "every job is on the board, with its bottle's number if it has one" {
  tab = open_step("kit", cart: [:daybreak, :lemon_drop])
  expect tab.texts(css(".line")) == [
    "Taps Chrome, beside marble 1 Fingerprints Limescale",
    "Vanity Marble, beside chrome Soap scum",
    "Toilet Porcelain 2 Limescale Germs",
    "Plates Brass, beside terrazzo Tarnish",
    "Floor Terrazzo, beside brass 1 Mud",
  ]
  expect jobs_that_are(tab, "open") == ["Limescale", "Soap scum", "Germs"]
  expect jobs_that_are(tab, "impossible") == ["Tarnish"]
}

test "pointing at a product shows what it would cover and where it's unsafe" {
  tab = open_step("kit")
  tab.hover("Pick Rinse Cycle")
  expect jobs_that_are(tab, "would_cover") == ["Limescale", "Germs"]
  expect jobs_that_are(tab, "would_harm") == ["Fingerprints", "Limescale"]

  tab.hover(css("h1"))
  expect jobs_that_are(tab, "would_cover") == [] and jobs_that_are(tab, "would_harm") == []
}

test "a bottle that was picked by the keys isn't still previewed once that's undone" {
  tab = open_step("kit")
  tab.focus("Pick Daybreak")
  expect jobs_that_are(tab, "would_cover") == ["Fingerprints", "Mud"]
  tab.press("enter")
  tab.press("ctrl+z")
  expect jobs_that_are(tab, "would_cover") == [] and jobs_that_are(tab, "covered") == []
}
