// Whether a picked plot's labels can be read, going by where the browser really draws them.
import test_tabs { BoundingBox, BrowserTab, css, open_blank_tab, wait }
import ../testing/page_steps { text_of }

with test_tabs

fn open_example(width: Int = 1280, height: Int = 800) -> BrowserTab {
  tab = open_blank_tab()
  tab.resize(width, height)
  tab.visit("/")
  wait(1s)
  tab
}

fn overlap(a: BoundingBox, b: BoundingBox) -> Bool {
  a.x < b.x + b.width and b.x < a.x + a.width and a.y < b.y + b.height and b.y < a.y + a.height
}

fn drawn_numbers(tab: BrowserTab) -> List<BoundingBox> {
  List.filled_by(56, i => tab.bounding_box(css("#map [data-number='{i + 1}'] text")))
}

fn drawn_labels(tab: BrowserTab) -> List<BoundingBox> {
  count = tab.count(css("#map > text"))
  List.filled_by(count, i => tab.bounding_box(css("#map > text:nth-of-type({i + 1})")))
}

// The numbers of the plots that have a label over them.
fn covered(numbers: [BoundingBox], labels: [BoundingBox]) -> List<Int> {
  List
    .filled_by(numbers.size, i => i + 1)
    .filter(number => labels.any(label => overlap(label, numbers[number - 1])))
}

test "the example's plot 20 shows its names and lengths, clear of each other and of the numbers" {
  tab = open_example()
  tab.type("Pick a plot", "Plot 20")
  expect text_of(tab, "#map .label")
    == "B46 | B47 | B44 | B43 | 35.00 m | 12.85 m | 35.00 m | 12.85 m"
  labels = drawn_labels(tab)
  expect labels.size == 8 and covered(drawn_numbers(tab), labels) == []
  for i, label in labels {
    expect not labels[..i].any(other => overlap(label, other))
    expect not overlap(label, tab.bounding_box(css(".inspector")))
  }
}

test "no plot of the example has a label over a number" {
  set_time_limit(120s)
  tab = open_example()
  numbers = drawn_numbers(tab)
  var spoilt = List<(Int, List<Int>)>()
  for plot in 1..=56 {
    tab.type("Pick a plot", "Plot {plot}")
    labels = drawn_labels(tab)
    expect labels.size >= 6
    if not covered(numbers, labels).is_empty() { spoilt.push((plot, covered(numbers, labels))) }
  }

  expect spoilt == []
}

test "a failed plot's lengths keep off the numbers too" {
  tab = open_example()
  tab.type("Pick a plot", each("Failed plot 1", "Failed plot 2"))
  expect drawn_labels(tab).size == 4 and covered(drawn_numbers(tab), drawn_labels(tab)) == []
}

test "in a small window, a label isn't moved under the inspector or a handle" {
  tab = open_example(width: 1100, height: 680)
  tab.type("Pick a plot", each("Plot 20", "Plot 31", "Plot 50"))
  (labels, inspector) = (drawn_labels(tab), tab.bounding_box(css(".inspector")))
  expect labels.size >= 8 and not labels.any(label => overlap(label, inspector))
  for index in 1..=tab.count(css("#map .handle")) {
    handle = tab.bounding_box(css("#map > :nth-child({index} of .handle)"))
    expect not labels.any(label => overlap(label, handle))
  }
}
