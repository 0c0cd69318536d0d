// Saving, when the storage is full.
import test_tabs { BrowserTab, css, open_tab, role }
import ./helpers { perform, text_of }
import ./rules/meddling { timed }

with test_tabs

fn is_warning(tab: BrowserTab) -> Bool { tab.texts(role(:alert)).any(it => it.contains("saved")) }

// Clicks the middle of the target, and then clicks again without moving the pointer.
fn click_twice(tab: BrowserTab, target: Str) {
  tab.hover(target)
  for _ in 0..2 {
    tab.pointer_down()
    tab.pointer_up()
  }
}

test "with storage full the game goes on, each screen warns, and the next save keeps it all" {
  tab = open_tab("/?party=coward")
  tab.resize(each(1280, 390), 800)
  expect not is_warning(tab)
  tab.set_storage_full(true)
  click_twice(tab, "Let them walk")
  expect text_of(tab, "#oil") == "14 steps" and is_warning(tab)
  warning = tab.bounding_box(role(:alert))
  expect not tab.bounding_boxes(css("button, a, .board")).any(it => it.overlaps(warning))

  tab.click("Undo")
  perform(tab, timed("bones@C3 1: lion@B3 2: poet@A4 7:"))
  tab.click("Read the letters")
  expect is_warning(tab)
  tab.click("Guest book")
  expect is_warning(tab)
  tab.click(css("[data-party=champion]"))
  expect is_warning(tab)
  tab.set_storage_full(false)
  perform(tab, "walk")
  expect not is_warning(tab)

  tab.reload()
  expect text_of(tab, "#oil") == "21 steps"
  tab.click("Guest book")
  expect tab.count(css("[data-party=coward] .earned")) == 3 and not is_warning(tab)
}
