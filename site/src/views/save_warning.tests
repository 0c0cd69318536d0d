// Where the warning is drawn. When it comes and goes is tested in saved.tests.
import test_tabs { BrowserTab, css, open_tab, role }
import ../helpers { open_lean, perform, warns_of_unsaved }

with test_tabs

const controls = "button, a[href], [tabindex='0'], .board"

// The warning is on the page once, has nothing to press, and is clear of all that has.
fn expect_clear_warning(tab: BrowserTab) {
  warnings = tab.bounding_boxes(role(:alert))
  expect warnings.size == 1 and warns_of_unsaved(tab)
  expect tab.count(css("[role=alert] :is({controls})")) == 0
  expect not tab.bounding_boxes(css(controls)).any(it => it.overlaps(warnings[0]))
  expect not tab.overflows_horizontally(css("html"))
}

const sizes: List<(Int, Int)> = [
  (320, 568), (390, 800), (800, 390), (768, 1024), (1000, 650), (1280, 800), (1920, 1080),
]

test "at any size, the warning neither covers nor moves the labyrinth or a control" {
  set_time_limit(120s)
  tab = open_lean(:legend)
  tab.visit("/?party={each("coward", "legend&season=lean")}")
  perform(tab, "walk")
  stage = css("header button, .stage button, .board")
  for (width, height) in sizes {
    tab.resize(width, height)
    places = tab.bounding_boxes(stage)
    tab.set_storage_full(true)
    tab.press("w")
    expect_clear_warning(tab)

    // It's in view wherever the walking buttons are, give or take a line.
    expect tab.bounding_box(role(:alert)).y <= tab.bounding_box("Let them walk").y + 60.0
    unsaved_places = tab.bounding_boxes(stage)
    tab.set_storage_full(false)
    tab.press("z")
    expect not warns_of_unsaved(tab) and tab.bounding_boxes(stage) == places
    tab.press("w")
    expect tab.bounding_boxes(stage) == unsaved_places
    tab.press("z")
  }
}

test "at any size, the letters and the guest book open with the warning in view" {
  set_time_limit(120s)
  tab = open_tab("/?party=coward")
  tab.set_storage_full(true)
  perform(tab, "4:")
  for link in ["Read the letters", "Guest book"] {
    tab.click(link)
    for (width, height) in sizes {
      tab.resize(width, height)
      expect_clear_warning(tab)
      warning = tab.bounding_box(role(:alert))
      expect 0.0 <= warning.y and warning.y + warning.height <= F64(height)
    }
  }
}
