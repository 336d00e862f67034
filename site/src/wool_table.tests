import test_tabs { BrowserTab, css, wait }
import ./drawing/point { Point }
import ./playing { color_at, drag, had, lamb, open_at, open_lamb, save_elsewhere }
import ./saves { Progress }

with test_tabs

test "a word that's cut is stitched on the table" {
  tab = open_lamb()
  box = tab.bounding_box(css("#fleece"))

  // HAD makes a V, whose point is just below the middle.
  below_middle =
    Point(box.width / 2.0, box.height / 2.0 + 49.0 * min(box.width / 700.0, box.height / 520.0))
  expect color_at(tab, "#fleece", below_middle) == "#a9784b"
  drag(tab, had)
  tab.click("Cut")
  wait(1s)
  expect color_at(tab, "#fleece", below_middle) == "#ffd966"
  expect tab.name_of(css("#fleece")) == "A fleece of had"
}

// The colors along a line across the table, which passes through the letters of a small fleece.
fn picture(tab: BrowserTab, canvas: Str) -> List<Text> {
  wait(7s)
  box = tab.bounding_box(css(canvas))
  List.filled_by(60, step => {
    color_at(tab, canvas, Point(box.width * (0.3 + F64(step) / 150.0), box.height * 0.468))
  })
}

// Lamb no. 60 is today's in a test. The game that follows it has the same coat with other letters,
// or the same letters with another coat.
test "however a game is reached, the table shows what it would after a reload" {
  set_time_limit(120s)
  (canvas, is_spread) = each(("#fleece", false), ("#judging", true))
  first = Progress { tag: lamb(60), moves: [:cut(had)], is_spread }
  next =
    each(Progress { ..first, tag: lamb(1) }, Progress { ..first, moves: [:cut([20, 15, 16, 22])] })

  tab = open_at("/?sheep={next.tag.code()}")
  save_elsewhere(tab, [first, next])
  tab.click("New sheep")
  tab.click("Today's lamb")
  tab.reload()
  before = picture(tab, canvas)
  save_elsewhere(tab, [next, first])
  if next.tag != first.tag { tab.back() }
  shown = picture(tab, canvas)

  tab.reload()
  fresh = picture(tab, canvas)
  expect fresh != before
  expect shown == fresh
}
