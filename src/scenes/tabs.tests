// Helpers that work a tab, and read its screen back.
import test_tabs { BrowserTab, css }
import ../../share/pattern { SheetSize }
import ../../share/round_kind { RoundKind }
import ./accounts { joined }
import ./moves { started_by }

// ## Working it

pub fn take_steps(tab: BrowserTab, labels: [Str]) {
  for label in labels { tab.click(label) }
}

pub fn kind_button(kind: RoundKind) -> Text { css("input[name=kind][value={kind.name}]") }

// Opens the screen for setting a puzzle, in a new round of Ann's.
pub fn new_sheet(size: SheetSize = 4, kind: RoundKind = :classic) -> BrowserTab {
  ann = joined("ann")
  tab = ann.open_tab("/rounds/{started_by(ann, kind: kind)}/set")
  tab.click("{size} × {size}")
  tab
}

// ## Lists and tables

// Each row in the list of players, as its name and then its badges.
pub fn listed_players(tab: BrowserTab) -> List<Text> {
  tab.texts(css(".players :is(.name, .badge)"))
}

// Each row of the standings or of a running score, as its place, its player and its points.
pub fn table_rows(tab: BrowserTab, within: Str = "main") -> List<Text> {
  tab.texts(css("{within} td")).chunks(3).map(row => row.join(" "))
}

// The line under the running score's heading, and then each row.
pub fn shown_score(tab: BrowserTab) -> List<Text> {
  tab.texts(css(".running-score p")) + table_rows(tab, ".running-score")
}

// ## Drawings
// These go by where each part has been put.

// Gives an opened sheet of 4 by 4 as in "o..?/..../..../x...". An "o" is a hole, a "?" is one
// that's marked as missing, and an "x" is one that's marked as extra.
pub fn open_picture(tab: BrowserTab, within: Str) -> Text {
  picture((x, y) => {
    circle: Text = "{within} .open-sheet circle[cx='{x * 10 + 5}'][cy='{y * 10 + 5}']"
    for (class, symbol) in [("matched", "o"), ("missing", "?"), ("extra", "x")] {
      if tab.count(css("{circle}.hole-{class}")) == 1 { return symbol }
    }

    "."
  })
}

// Gives a sheet of 4 by 4 as it's folded, as in "2o1/2*1". A digit counts the layers, an "o" is a
// hole through all of them, and a "*" is a hole through some.
pub fn folded_picture(tab: BrowserTab) -> Text {
  picture((x, y) => {
    square: Text = ".square[aria-label='Punch column {x + 1}, row {y + 1}']"
    if tab.count(css("{square}.pierced")) == 1 { return "o" }
    if tab.count(css("{square}.partly-pierced")) == 1 { return "*" }
    layers = tab.texts(css(square)).first() else return ""
    if layers.is_empty() { "1" } else { layers }
  })
}

// Gives the numbers of the folded sheet's columns and rows, as in "12 by 1234".
pub fn numbering(tab: BrowserTab) -> Text {
  "{tab.texts(css(".column-number")).join("")} by {tab.texts(css(".row-number")).join("")}"
}

fn picture(symbol_at: fn(Int, Int) -> Text) -> Text {
  rows = List.filled_by(4, y => List.filled_by(4, x => symbol_at(x, y)).join(""))
  rows.filter(row => not row.is_empty()).join("/")
}
