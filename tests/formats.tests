// Screenshots whose fourth byte means nothing.
import iconfind { Format, Picture, Rect, Reference, find_one }

fn cropped(format: Format) -> Picture {
  screenshot = Picture.new(3, 1, [0, 0, 255, 0, 255, 0, 0, 7, 0, 0, 0, 255], format)
  screenshot.crop(Rect { x: 0, y: 0, width: 3, height: 1 }) else panic("it's inside")
}

test "a crop of a screenshot with no alpha is a reference" {
  screen = Picture.new(6, 1, [29, 77, 0, 77, 29, 0], :gray)
  expect find_one(screen, Reference.new(cropped(:bgrx))).text()
    == "found at (3, 0) with score 1.000000"
  expect find_one(screen, Reference.new(cropped(:rgbx))).text()
    == "found at (0, 0) with score 1.000000"
  expect Reference.new(cropped(:bgra)) fails :flat
}
