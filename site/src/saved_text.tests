// Notebooks as a browser holds them. They're spelled out here, and not made by the page's own code,
// so that a test can damage one, and so that a change to what's saved fails the tests.
import test_tabs { BrowserTab }
import ./aim { Aim }
import ./known_aims { assorted_in_4 }
import ./player { open_touch_screen }

pub fn book_of(aims: [Aim], pins: [Aim] = []) -> Text {
  "\{\"aims\":[{list_of(aims)}],\"pins\":[{list_of(pins)}]\}"
}

fn list_of(aims: [Aim]) -> Text {
  aims.map(aimed => "\{\"turn\":{aimed.turn},\"power\":{aimed.power}\}").join(",")
}

// Takes each courtyard's number and its notebook.
pub fn shelf_of(books: [(Int, Text)]) -> Text {
  listed = books.map(((number, book)) => "\"{number}\":{book}").join(",")
  "\{\"notebooks\":\{{listed}\}\}"
}

// Leaves room for one more entry in courtyard 4.
pub fn fill_notebook(tab: BrowserTab) {
  tab.store(:local, "notebooks", shelf_of([(4, book_of(assorted_in_4))]))
}

pub fn open_phone_with_notebook(width: Int, height: Int) -> BrowserTab {
  tab = open_touch_screen(4, width, height)
  fill_notebook(tab)
  tab
}
