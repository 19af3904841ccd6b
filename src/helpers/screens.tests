// Reading what a tab shows.
import test_tabs { BoundingBox, BrowserTab, css }

// ## The finder's results

// Gives each result's title, any label in brackets, and its verdict.
pub fn cards(tab: BrowserTab) -> List<Text> {
  List.filled_by(tab.count(css(".match")), i => {
    card = ".match:nth-of-type({i + 1})"
    labels = tab.texts(css("{card} .theme-label")).map(it => " ({it})").join("")
    "{tab.texts(css("{card} h3"))[0]}{labels}: {tab.texts(css("{card} .verdict"))[0]}"
  })
}

// Gives the heading, the ranks on the page, and any button for the other group.
pub fn outline(tab: BrowserTab) -> Text {
  ranks = tab.texts(css(".rank")).join(" ")
  (tab.texts(css("#results-heading")) + [ranks] + tab.texts(css(".other-group"))).join(" | ")
}

// Presses the button that shows the long shots, and gives their cards.
pub fn open_long_shots(tab: BrowserTab) -> List<Text> {
  tab.click(css(".other-group"))
  cards(tab)
}

// ## The screen's only staff

// The staff's first child is its clef.
pub fn part_of_note(index: Int, selector: Str) -> Text {
  css(".staff > :nth-child({index + 2}) {selector}")
}

// Gives how many such parts each note has, with a dot for none, as in "..12.".
pub fn for_each_note(tab: BrowserTab, selector: Str) -> Text {
  counts = List.filled_by(tab.count(css(".staff .note")), i => tab.count(part_of_note(i, selector)))
  counts.map(count => if count == 0 { "." } else { "{count}" }).join("")
}

// ## The finder on a phone

// Where Up, Same and Down are.
pub fn buttons(tab: BrowserTab) -> List<BoundingBox> { tab.bounding_boxes(css(".steps button")) }

// Whether it's all between the header and the links along the bottom.
pub fn is_in_view(tab: BrowserTab, box: BoundingBox) -> Bool {
  (header, links) = (tab.bounding_box(css(".brand")), tab.bounding_box(css(".shell > header nav")))
  box.y >= header.y + header.height and box.y + box.height <= links.y
}
