import test_tabs { css }
import ../playing { bowl, faces, fills, open_stall, strips, take_aim }

with test_tabs

// Monday opens with two strips of 6 × 0.9 = 5.4 m². The indigo one crosses the scarlet one at 82°,
// and so hides 0.9 × 0.9 / sin 82° = 0.82 m² of it.
test "each customer counts only what's uncovered" {
  tab = open_stall()
  expect tab.texts(css(".customer h3"))
    == ["Ama Saffron Diamonds", "Ayélé Scarlet Fish", "Akou Indigo Swallows"]
  expect tab.texts(css(".seen")) == ["0 of 4 m²", "4.5 of 7 m²", "5.4 of 8 m²"]
  expect tab.texts(css("[aria-label='In line'] li")) == ["8 m²"]
}

test "the forecast leaves out cloth that would be folded over" {
  tab = open_stall()

  // Of 6 m, the last 0.5 m comes back from the wall and hides as much again: 5 × 0.9 = 4.5 m².
  take_aim(tab, 0, 400, 0)
  expect tab.texts(css(".forecast:not(.loss)")) == ["→ 4.5 ✓"]
  expect tab.count(css(".forecast.loss")) == 2
}

test "the forecast comes true, in the figure and in the bar" {
  tab = open_stall()
  (steady, changing) =
    (css(".customer:first-child .steady"), css(".customer:first-child .changing"))

  // The basket stops the bolt after 1.8 m, and 1.8 × 0.9 = 1.62 m².
  take_aim(tab, 0, 715, 0)
  expect tab.texts(css(".forecast:not(.loss)")) == ["→ 1.6"]
  expect tab.attribute(steady, "style") == "width: 0%;"
    and tab.attribute(changing, "style") == "width: 40%;"
  bowl(tab, 0, 715, 0)
  expect tab.texts(css(".seen"))[0] == "1.6 of 4 m²"
  expect tab.attribute(steady, "style") == "width: 40%;"
}

test "a sale takes one strip, pays by the meter, and uncovers what was beneath" {
  tab = open_stall()
  bowl(tab, 0, 400, 0)
  expect strips(tab, "fill") == ["url(#face-1)", "url(#face-2)"]
  expect tab.texts(css(".seen")) == ["4.5 of 7 m²", "5.4 of 8 m²", "0 of 8 m²"]
  expect tab.texts(css(".takings b")) == ["12,000 F"]
}

test "a customer who steps up wears her own print" {
  tab = open_stall()
  bowl(tab, 0, 400, 0)
  expect fills(tab, ".customer", "path:first-child") == faces([1, 2, 0])
}
