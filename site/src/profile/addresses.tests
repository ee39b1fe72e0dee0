import test_tabs { css }
import ../browsing { open_mina }
import ../rules/dates { day }
import ../rules/mina { nour }
import ../rules/whereabouts { Address, Move }

with test_tabs

test "the icons and the text line up, in rows with a button and without" {
  set_time_limit(120s)
  abroad = Address { street: "1450 boulevard de Maisonneuve Ouest, app. 1204", town: "Montréal" }
  tab = open_mina("/people/{nour}", changes: [
    :person(nour, :add_move(Move { from: day("2027-06-01"), to: :airmail(abroad, "Canada") })),
    :person(nour, :add_move(Move { from: day("2027-12-01"), to: :pickup(0) })),
  ])
  tab.resize(each(1280, 360), 800)
  icons = tab.bounding_boxes(css(".addresses li svg"))
  texts = tab.bounding_boxes(css(".addresses li > div"))
  expect icons.size == 4 and texts.size == 4
  for row in 1..4 {
    expect (icons[row].x, icons[row].width, texts[row].x)
      == (icons[0].x, icons[0].width, texts[0].x)
    expect icons[row].y - texts[row].y == icons[0].y - texts[0].y
  }
}
