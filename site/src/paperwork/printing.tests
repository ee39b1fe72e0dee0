// What reaches the paper. test/print_button.mjs follows the Print button all the way to a PDF.
import test_tabs { BrowserTab, css, role }
import ../browsing { column, open_mina, print_run }
import ../rules/account { IssueCount }
import ../rules/change { Change, Magazine, Order }
import ../rules/mina { mina, nour, today }
import ../rules/person { Contact }
import ../rules/shop { CopyCount, Shop }
import ../rules/whereabouts { Address, Destination, Move }

with test_tabs

const crowd: List<Text> = List.filled_by(300, number => "Reader {number}")
const saida = Address { street: "Rue Fakhreddine", town: "Saida" }

// Adds the first `size` of the crowd, who each buy `issues`. If they start with No. 7, its shelf is
// stocked for them first.
fn add_crowd(
  size: CopyCount,
  home: fn(Int) -> Destination,
  issues: IssueCount,
  starts_with_no_7: Bool,
) -> List<Change> {
  first_id = mina().register.people.size
  var changes: List<Change> = if starts_with_no_7 { [:count_shelf(0, size)] } else { [] }
  for number, name in crowd[..size] {
    order = Order { reader: first_id + number, payer: :known(first_id + number), issues }
    changes.push(:add_reader(Contact { name }, home(number)))
    changes.push(if starts_with_no_7 { :buy_and_send(order, 0) } else { :buy(order) })
  }

  changes
}

// The window is the size of an A4 sheet inside its margins.
fn open_on_a4(address: Str, changes: [Change]) -> BrowserTab {
  tab = open_mina(address, changes: changes)
  tab.resize(718, 1047)
  tab
}

// Besides Mina's own readers, No. 8 goes by post to a crowd in Saida, and it's the last issue that
// they've paid for.
fn open_crowded(paper: Str) -> BrowserTab {
  changes = add_crowd(
    crowd.size,
    number => :post(Address { ..saida, street: "{number} {saida.street}" }),
    issues: 1,
    starts_with_no_7: false,
  )
  open_on_a4("/issues/1?paper={paper}", changes)
}

// Paper doesn't scroll, so whatever hangs out of its box is cut off or printed over.
fn expect_inside(tab: BrowserTab, items: Str, box: Str) {
  frames = tab.bounding_boxes(css(box))
  for item in tab.bounding_boxes(css(items)) {
    expect frames.any(
      frame => frame.x <= item.x
        and frame.y <= item.y
        and item.x + item.width <= frame.x + frame.width
        and item.y + item.height <= frame.y + frame.height
    )
  }

  expect not tab.overflows_horizontally(css("html"))
}

test "every name on a long packing list is printed" {
  set_time_limit(120s)
  tab = open_crowded("lists")
  expect tab.is_visible(role(:button, "Print")) and tab.is_visible("Bookshops")
  tab.set_printing(true)
  expect not tab.is_visible(role(:button, "Print")) and not tab.is_visible("Bookshops")

  expect print_run(tab) == "318 303 0 5 10"
  expect tab.texts(css(".tally"))
    == ["1 copy", "300 copies", "1 copy", "6 copies, of which 5 to sell"]
  expect column(tab, 1) == ["Nour"] + crowd + ["Karim", "Maya"]
  expect tab.texts(css("tbody tr"))[300] == "Reader 299 299 Rue Fakhreddine, Saida No. 8 0"
  expect_inside(tab, "tbody tr", ".packing-list")
  expect_inside(tab, ".packing-list", "main")
}

test "every copy that left the shelf in a day is printed, on each paper" {
  set_time_limit(120s)
  changes = add_crowd(crowd.size, _ => :post(saida), issues: 1, starts_with_no_7: true)
  (paper, names) = each(("lists", "tbody a"), ("labels", ".labels b"), ("notes", ".notes h2"))
  tab = open_on_a4("/issues/sent/2027-03-01?paper={paper}", changes)
  tab.set_printing(true)
  expect tab.texts(css(names)) == crowd and not tab.overflows_horizontally(css("html"))
  expect tab.is_visible("Sent on March 1, 2027") == (paper == "lists")
}

// The Print button prints the page as it stands, with no chance to draw any more of it.
test "the Print button has every reader on the page, on any paper, wherever it's scrolled to" {
  set_time_limit(120s)
  (size, home) = each(
    (1, Destination.courier(saida)),
    (86, Destination.pickup(0)),
    (300, Destination.airmail(saida, "Cyprus")),
  )
  var changes = add_crowd(size, _ => home, issues: 2, starts_with_no_7: true)
  (address, is_closed) =
    each(("/issues/sent/2027-03-01", false), ("/issues/1", false), ("/issues/1", true))
  if is_closed { changes.push(:mail_issue(1, today)) }
  tab = open_mina(address, changes: changes)
  papers = [("Packing lists", "tbody a"), ("Labels", ".labels b"), ("Renewal notes", ".notes h2")]
  for (paper, names) in papers {
    tab.click(paper)
    for distance in [0.0, 5000.0] {
      tab.click(role(:button, "Print"))
      tab.scroll_by(css("main"), 0.0, distance)
      drawn = tab.texts(css(names)).filter(name => crowd.has(name))
      expect drawn.size == size and drawn == crowd[..size]
    }
  }
}

// An address in Beirut often comes as a link to a map.
const map_link = "https://www.google.com/maps/place/Rue+Bliss/@33.8994722,35.4813056,17z/data=!3m1!4b1!4m4!3m3!8m2!3d33.8994722!4d35.4813056"

test "a link in an address doesn't push what to pack off the sheet" {
  set_time_limit(120s)
  home = Address { street: "Rue Bliss {map_link}", town: "Hamra" }
  tab = open_on_a4("/issues/1", [
    :person(nour, :add_move(Move { from: today, to: :courier(home) })),
  ])
  tab.set_printing(true)
  expect column(tab, 3) == ["No. 8", "No. 8", "No. 8"]
  expect_inside(tab, "tbody tr > *", "main")
}

test "every label is printed, with nothing above the first" {
  set_time_limit(120s)
  tab = open_crowded("labels")
  expect tab.is_visible("No. 8: Rain")
  tab.set_printing(true)
  expect not tab.is_visible("No. 8: Rain")
  expect tab.texts(css(".labels b")) == ["Nour"] + crowd + ["Karim", "Maya", "Waraq"]
  expect tab.texts(css(".labels li"))[300]
    == "Reader 299 299 Rue Fakhreddine Saida Post in Lebanon · No. 8"
  expect_inside(tab, ".labels li", "main")
}

test "every renewal note is printed, without its buttons" {
  set_time_limit(120s)
  tab = open_crowded("notes")
  expect tab.is_visible("Copy the note to Teta")
  tab.set_printing(true)
  expect not tab.is_visible("Copy the note to Teta")
  payers = ["Teta"] + crowd
  expect tab.texts(css(".notes h2")) == payers
  expect tab.texts(css(".letter")).map(letter => "{letter.cut(',').0}")
    == payers.map(name => "Dear {name}")
  expect_inside(tab, ".notes article", "main")
}

test "every paper fits the sheet, whatever has been typed in any field" {
  set_time_limit(120s)
  word = "W".repeat(150)
  contact = Contact { name: word, email: word, phone: word }
  tab = open_on_a4("/issues/1?paper={each("lists", "labels", "notes")}", [
    :set_up(Magazine { name: word, spares: 10 }, 7),
    :retitle_issue(1, word),
    :edit_shop(0, Shop { name: word, address: word, sale_copies: 5 }),
    :add_reader(contact, :airmail(Address { street: word, town: word }, word)),
    :buy(Order { reader: 6, payer: :newcomer(contact), issues: 1, message: word }),
  ])
  tab.set_printing(true)

  expect tab.has_text(css("[role=tabpanel]"), word)
  expect_inside(tab, "[role=tabpanel] :is(h2, p, b, a, small, td):not(.screen-only *)", "main")
  expect not tab.overflows_horizontally(css("main"))
}
