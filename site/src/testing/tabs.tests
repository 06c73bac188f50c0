// How tests open the page, work it, and read its words.
import test_tabs { BrowserTab, css, open_blank_tab, wait }

// The raft starts in the middle of this window, at (400, 250), and is about 110 pixels in radius.
pub fn open_world() -> BrowserTab {
  tab = open_blank_tab()
  tab.add_gpu()
  tab.resize(800, 500)
  tab.set_frame_rate(15)
  tab.set_gpu_drawing(false)
  tab.visit("/")
  wait(200ms)
  tab
}

// Five seconds into the voyage, with Paint chosen.
pub fn open_to_paint() -> BrowserTab {
  tab = open_world()
  wait(4800ms)
  tab.press("5")
  tab
}

// Drawing in software is slow, so it's only turned on for long enough to make a picture.
pub fn take_picture(tab: BrowserTab) {
  tab.set_gpu_drawing(true)
  wait(70ms)
  tab.set_gpu_drawing(false)
}

pub fn press_at(tab: BrowserTab, x: Int, y: Int) {
  tab.point_at(css("canvas"), F64(x), F64(y))
  tab.pointer_down()
  tab.pointer_up()
  wait(400ms)
}

pub fn drag(tab: BrowserTab, from: (Int, Int), to: (Int, Int)) {
  for k in 0..=8 {
    (x, y) = (from.0 + (to.0 - from.0) * k / 8, from.1 + (to.1 - from.1) * k / 8)
    tab.point_at(css("canvas"), F64(x), F64(y))
    if k == 0 { tab.pointer_down() }
    wait(70ms)
  }
}

pub fn tally(tab: BrowserTab) -> List<Int> {
  tab.texts(css(".tally dd"))
    .map(text => text.replace(",", "").to_int() else panic("it's a number"))
}

pub fn your_ant(tab: BrowserTab) -> List<Text> { tab.texts(css(".your-ant")) }
