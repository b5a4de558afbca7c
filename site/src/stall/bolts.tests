import test_tabs { css }
import ../playing { bowl, faces, fills, open_stall, settle, strips, take_aim }

with test_tabs

test "the bolt that's picked is thrown on top, and the next one comes to hand" {
  tab = open_stall()
  expect tab.texts(css(".bolt")) == ["6 m", "5 m", "6 m"]
  expect tab.texts(css("[aria-label='Next up'] li")) == ["5 m", "7 m", "6 m", "5 m"]
  bowl(tab, 2, 715, 0)
  expect strips(tab, "fill") == ["url(#face-1)", "url(#face-2)", "url(#face-2)"]
  expect tab.texts(css(".bolt")) == ["6 m", "5 m", "5 m"]
  expect tab.name_of(css(".slot:nth-child(3) .bolt")) == "Saffron Diamonds, 5 m"
  expect tab.name_of(css(".bolt[aria-pressed=true]")) == "Saffron Diamonds, 6 m"
}

test "cloth is drawn from where she stands, and folds back from the far wall" {
  tab = open_stall()
  bowl(tab, 2, 500, 0)

  // The older indigo strip has been sold, which leaves this one second from the floor.
  (out, back) = (".strip:nth-child(2) > :nth-child(1)", ".strip:nth-child(2) > :nth-child(2)")
  expect tab.attribute(css(out), "transform") == "matrix(0 -1 1 0 500 550)"
  expect tab.attribute(css(back), "transform") == "matrix(0 1 1 0 500 -550)"
  expect tab.attribute(css("{back} .cloth"), "fill") == "url(#back-2)"
}

test "the guide and the cloth both stop at a basket" {
  tab = open_stall()

  // The bolt starts 550 cm from the far wall, and the basket's near edge is 330 + 40 cm from it.
  take_aim(tab, 0, 715, 0)
  expect tab.attribute(css(".guide rect"), "width") == "180"
  tab.click("Bowl")
  settle(tab)
  expect strips(tab, "width") == ["600", "600", "180"]
}

test "each swatch shows its own bolt's print, and the seller holds the one that's picked" {
  tab = open_stall()
  bowl(tab, 0, 715, 0)
  take_aim(tab, 1, 400, 0)
  expect fills(tab, ".slot", ".bolt rect") == faces([1, 2, 0])
  expect fills(tab, "[aria-label='Next up'] li", "rect") == faces([0, 1, 2])
  expect tab.count(css("#stage > g > .roll [fill='url(#face-2)']")) == 1
}
