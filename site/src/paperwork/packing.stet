// Packing lists and address labels.
import extra/data_table
import ../parts/method_icon { MethodIcon }
import ../rules/ids { IssueId }
import ../rules/mailing { PackingList }
import ../rules/shop { Shop }
import ../store
import ../wording
import ./slips { Slip, slip_for, slips_for }

const columns = [
  data_table.column("name", "Reader", sortable: false, width: 190, cell_class: "wrap"),
  data_table.column("address", "Deliver to", sortable: false, width: 300, cell_class: "wrap"),
  data_table.column("contents", "Pack", sortable: false, width: 280, cell_class: "wrap"),
  data_table.column("owed_after", "Owed after", sortable: false, width: 100),
]

// Unless it has to be whole, a long list draws only the rows that are in view, which is much
// quicker.
pub view PackingLists(lists: [PackingList], is_whole: Bool) {
  if lists.is_empty() {
    <p class="empty">"There's nothing to pack for this issue."</p>
  }
  for i, list in lists key i { <PackingTable list={list} is_whole={is_whole}/> }
}

view PackingTable(list: PackingList, is_whole: Bool) {
  live rows = slips_for(store.register, list)
  live table = data_table.table(@rows, slip => "{slip.position}", columns, is_paged: false)

  <div class="packing-list">
    <div class="row">
      <MethodIcon method={list.method}/>
      <h2>{slips.heading(list)}</h2>
      <p class="end tally">
        <b>{wording.copies(list.copies())}</b>
        if list.shop is some(shop) and shop.copies_to_sell() > 0 {
          ", of which {shop.copies_to_sell()} to sell"
        }
      </p>
    </div>
    if list.shop is some(shop) and not shop.address.is_empty() {
      <p class="shop-address"><bdi>{shop.address}</bdi></p>
    }
    if not @rows.is_empty() {
      <data_table.Table table={@table} label={slips.heading(list)}>
        view body() {
          if is_whole {
            for index, row in @table.page key row.id {
              <data_table.TableRow table={@table} index={index} row={row} cell={SlipCell}/>
            }
          } else {
            <data_table.Rows table={@table}>
              view row(index, row) {
                <data_table.TableRow table={@table} index={index} row={row} cell={SlipCell}/>
              }
            </data_table.Rows>
          }
        }
      </data_table.Table>
    }
  </div>
}

view SlipCell(slip: Slip, field: Text) {
  match field {
    "name" => <a href="/people/{slip.reader}">{slip.name}</a>
    "address" => <div><bdi>{slip.address}</bdi><small>{slip.phone}</small></div>
    "contents" => <div>
      <span class="contents">{slip.contents}</span><small class="cards">{slip.cards}</small>
    </div>
    else => "{slip.owed_after}"
  }
}

pub view Labels(lists: [PackingList], boxed_issue: IssueId?) {
  if lists.is_empty() { <p class="empty">"No reader gets this issue."</p> }
  <ul class="labels">
    for i, list in lists key i {
      for position in 0..list.parcels.size {
        <ReaderLabel list={list} position={position}/>
      }
      if boxed_issue is some(issue) and list.shop is some(shop) {
        <BoxLabel issue={issue} shop={shop} copies={list.copies()}/>
      }
    }
  </ul>
}

view ReaderLabel(list: PackingList, position: Size) {
  parcel = list.parcels.get(position) else return
  slip = slip_for(store.register, list, position)

  <li class.airmail={parcel.to.method() == :airmail}>
    <b dir="auto">{slip.name}</b>
    for i, line in slips.address_lines(store.register, parcel, list.shop) key i {
      <p dir="auto">{line}</p>
    }
    <small>"{parcel.to.method().label} · {slip.contents}"</small>
  </li>
}

// A bookshop's box holds its readers' parcels, and its copies to sell.
view BoxLabel(issue: IssueId, shop: Shop, copies: Int) {
  <li class="shop-box">
    <b dir="auto">{shop.name}</b>
    if not shop.address.is_empty() { <p dir="auto">{shop.address}</p> }
    <small>
      "Bookshop box · {store.register.schedule.label(issue)} · {wording.copies(copies)}"
    </small>
  </li>
}
