// Helpers that work a tab, and read its drawings back by where each part has been put.
import test_tabs { BrowserTab, css }
import ../../share/round_kind { RoundKind }

// Gives an opened sheet of 4 by 4 as in "o..?/..../..../x...". An "o" is a hole, a "?" is one
// that's marked as missing, and an "x" is one that's marked as extra.
pub fn open_picture(tab: BrowserTab, within: Str) -> Text {
  picture((x, y) => {
    circle: Text = "{within} .open-sheet circle[cx='{x * 10 + 5}'][cy='{y * 10 + 5}']"
    for (class, symbol) in [("matched", "o"), ("missing", "?"), ("extra", "x")] {
      if tab.count(css("{circle}.hole-{class}")) == 1 { return symbol }
    }

    "."
  })
}

// Gives a sheet of 4 by 4 as it's folded, as in "2o1/2*1". A digit counts the layers, an "o" is a
// hole through all of them, and a "*" is a hole through some.
pub fn folded_picture(tab: BrowserTab) -> Text {
  picture((x, y) => {
    square: Text = ".square[aria-label='Punch column {x + 1}, row {y + 1}']"
    if tab.count(css("{square}.pierced")) == 1 { return "o" }
    if tab.count(css("{square}.partly-pierced")) == 1 { return "*" }
    layers = tab.texts(css(square)).first() else return ""
    if layers.is_empty() { "1" } else { layers }
  })
}

// Gives the numbers of the folded sheet's columns and rows, as in "12 by 1234".
pub fn numbering(tab: BrowserTab) -> Text {
  "{tab.texts(css(".column-number")).join("")} by {tab.texts(css(".row-number")).join("")}"
}

fn picture(symbol_at: fn(Int, Int) -> Text) -> Text {
  rows = List.filled_by(4, y => List.filled_by(4, x => symbol_at(x, y)).join(""))
  rows.filter(row => not row.is_empty()).join("/")
}

pub fn take_steps(tab: BrowserTab, labels: [Str]) {
  for label in labels { tab.click(label) }
}

pub fn kind_button(kind: RoundKind) -> Text { css("input[name=kind][value={kind.name}]") }
