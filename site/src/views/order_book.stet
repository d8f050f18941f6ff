// The orders that have been posted, and what became of each.
import fields { Fields }
import extra/data_table { column }
import ../rules/orders { Order, Status }
import ../words
import ./farmers { Farmer }

data Row { index: Int, order: Text }
pub Row is Fields

// It has a column for each of these farmers, who have to be in the same year of the same farm.
pub view OrderBook(label: Str, farmers: List<Farmer>) {
  live posted = farmers[0].game.market.orders
  live columns = [column("order", "Order", sortable: false)]
    + farmers.map(farmer => column(farmer.name, farmer.name, sortable: false, has_data: false))
  live table = data_table.table(
    List.filled_by(@posted.size, index => Row {
      index,
      order: words.order_title(@posted[index].terms),
    }),
    row => "{row.index}",
    @columns,
  )

  <data_table.Table table={@table} label={label} empty="The first order is posted in year 2.">
    view cell(row, field) {
      if farmers.first_where(farmer => farmer.name == field) is some(farmer) {
        if farmer.game.market.orders.get(row.index) is some(order) { <Outcome order={order}/> }
      } else {
        {row.order}
      }
    }
  </data_table.Table>
}

table describe(status: Status) -> Str {
  :posted    => "Posted"
  :passed    => "Passed"
  :open      => "Open"
  :filled(_) => "Filled"
  :failed    => "Failed"
}

view Outcome(order: Order) {
  <span>
    <span
      class="badge"
      class.success={order.status is :filled(_)}
      class.danger={order.status == :failed}
    >
      {describe(order.status)}
    </span>
    if order.status is :open | :failed { " " <small>{detail(order)}</small> }
  </span>
}

fn detail(order: Order) -> Text {
  words.progress(order) + if order.status == :failed { ", cost {order.cost()}" } else { "" }
}
