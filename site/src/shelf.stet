// Every courtyard's notebook, as they're saved. Each is read only when it's wanted, so one that
// can't be read costs none of the others.
import json { Json, RawJson }
import ./levels { Number }
import ./notebook { Notebook }

pub data Shelf { notebooks: Map<Text, RawJson> = Map() }
pub Shelf is Json

// One that can't be read counts as empty.
pub fn Shelf.notebook(self, number: Number) -> Notebook {
  saved = @notebooks.get("{number}") else return Notebook()
  json.try_decode<Notebook>(saved.text()) else Notebook()
}

pub fn Shelf.change<R: Owned>(
  edit self,
  number: Number,
  make_change: pure fn(edit Notebook) -> R,
) -> R {
  claim every other: Number {
    other == number or @notebooks.get("{other}") == (old @notebooks).get("{other}")
  }

  var book = @notebook(number)
  answer = make_change(edit book)
  @notebooks["{number}"] = json.encode_raw(book)
  answer
}
