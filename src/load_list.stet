// The list that --loads gives.
import ./traffic { Load }

const max_loads = 20

pub data LoadList { items: List<Load> } where 1 <= items.size <= max_loads

pub LoadList is Shown {
  fn text(self) -> Text { @items.map(load => "{load}").join(",") }
}

pub LoadList is FromText {
  misfit = "must be 1 to {max_loads} numbers from 0 to 1, with commas between them"

  fn read(text: Str) -> LoadList? {
    var items = List<Load>()
    for item in text.split(',') { items.push(try Load.of(try item.to_float())) }
    if 1 <= items.size <= max_loads { LoadList { items } } else { none }
  }
}
