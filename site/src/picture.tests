// What the GPU draws on the griddle and round it, read back pixel by pixel.
import math { tau }
import test_tabs { BrowserTab, TestColor, css, wait }
import ./helpers {
  draw, hold_at, iron, is_cream, is_iron, is_wood_or_copper, open_kitchen, pixel,
  spread_on_a_high_flame,
}

with test_tabs

test "batter lands on the griddle under the pointer" {
  set_time_limit(30m)
  tab = open_kitchen()
  hold_at(tab, 540, 340, 1.5s)
  draw(tab)
  expect is_cream(pixel(tab, 570, 370))
  expect is_iron(pixel(tab, 400, 220))
  counter = pixel(tab, 230, 330)
  expect counter.b > counter.g > counter.r + 20
}

test "the towel, the eggs and the fruit lie on the counter" {
  set_time_limit(30m)
  tab = open_kitchen()
  draw(tab)
  (linen, lemon, berry) = (pixel(tab, 30, 230), pixel(tab, 276, 26), pixel(tab, 722, 503))
  expect linen.r > linen.b > 150 and is_wood_or_copper(pixel(tab, 196, 228))
  expect lemon.g > 180 and lemon.b < 110 and berry.r > berry.g + 80
}

test "the ladle and then the rake come to the pointer, and spills show in the tray" {
  set_time_limit(30m)
  tab = open_kitchen()
  hold_at(tab, 230, 330, 100ms)  // This takes the griddle from the cook.
  tab.point_at(css("canvas"), 640, 300)
  wait(1s)
  draw(tab)
  expect is_cream(pixel(tab, 590, 280)) and is_wood_or_copper(pixel(tab, 540, 342))
  expect not is_cream(pixel(tab, 695, 300))

  hold_at(tab, 640, 300, 1.3s)
  tab.point_at(css("canvas"), 380, 300)
  wait(1s)
  draw(tab)
  expect is_wood_or_copper(pixel(tab, 340, 300)) and is_iron(pixel(tab, 340, 280))
  expect is_cream(pixel(tab, 695, 300)) and not is_cream(pixel(tab, 265, 300))
}

test "the rake pushes a wave over bare iron, and leaves a duller film behind" {
  set_time_limit(30m)
  tab = open_kitchen()
  hold_at(tab, 480, 300, 1.3s)
  tab.pointer_down()
  wait(100ms)
  tab.point_at(css("canvas"), 350, 300)
  wait(300ms)
  draw(tab)
  (crest, shaded_back, film) = (pixel(tab, 323, 320), pixel(tab, 335, 320), pixel(tab, 385, 285))
  expect is_cream(crest) and is_cream(film) and crest.r - 8 > film.r > shaded_back.r + 8
  expect is_iron(pixel(tab, 290, 320)) and is_iron(pixel(tab, 370, 400))
}

// The colors at 60 points round the griddle's center.
fn ring(tab: BrowserTab, radius: F64) -> List<TestColor> {
  List.filled_by(60, k => {
    angle = F64(k) / 60 * tau
    pixel(tab, iron.x + radius * angle.cos(), iron.y + radius * angle.sin())
  })
}

test "a crepe steams while it sets, and then turns yellow, and at last smokes" {
  set_time_limit(96m)
  tab = open_kitchen()
  spread_on_a_high_flame(tab)
  draw(tab)
  expect ring(tab, 194).count(over_iron => over_iron.b > 90) > 4
  expect ring(tab, 100).all(over_crepe => over_crepe.r > 210 and over_crepe.b > 150)

  wait(20s)
  draw(tab)
  expect tab.texts(css(".caption")) == ["It's burning!"]
  expect ring(tab, 194).count(over_iron => over_iron.b > 90) == 0
  expect ring(tab, 100).all(over_crepe => over_crepe.b < 140)

  // The smoke begins at the hot spots, which are this far out.
  expect ring(tab, 135).count(over_crepe => over_crepe.r < 195 and over_crepe.b > 80) > 4
}

test "the heat map shows the hot spot, the chill under the batter, and a higher flame" {
  set_time_limit(30m)
  tab = open_kitchen()
  tab.press("h")
  hold_at(tab, 480, 300, 1.3s)
  wait(4s)
  draw(tab)
  expect tab.texts(css(".legend span")) == ["140 °C", "210 °C", "280 °C"]
  (chilled, hot_spot, plain) = (pixel(tab, 470, 310), pixel(tab, 575, 215), pixel(tab, 600, 400))
  expect chilled.b > chilled.r and plain.r > plain.b + 80 and hot_spot.g > plain.g + 30

  tab.click("High")
  wait(4s)
  draw(tab)
  expect pixel(tab, 600, 400).g > plain.g + 20

  tab.click("See the iron's heat")
  wait(300ms)
  draw(tab)
  expect is_iron(pixel(tab, 600, 400)) and tab.count(css(".legend")) == 0
}
