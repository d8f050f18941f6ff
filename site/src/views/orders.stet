// The orders that are posted or open, and those that were filled or failed this year.
import icons { Icon }
import widgets/menus
import ../rules/orders { Order, Terms, max_penalty, pay, penalty_per_bushel }
import ../session
import ../words
import ./buttons { ToggleButton }
import ./portrait { Portrait }

pub view OrderBoard() {
  live current = session.game.market.current_in(session.game.year)

  if not @current.is_empty() {
    <ul class="orders" aria-label="Market orders">
      for order in @current key order.terms.first_year { <OrderCard order={order}/> }
    </ul>
  }
}

view OrderCard(order: Order) {
  live title = words.order_title(order.terms)
  live is_new = session.game.phase == :planning and order.terms.first_year == session.game.year
  live is_due = order.is_due_in(session.game.year)

  <li
    class="order"
    class.posted={order.status == :posted}
    class.due={@is_due}
    class.filled={order.status is :filled(_)}
    class.failed={order.status == :failed}
    data-tone={order.terms.crop}
  >
    <Portrait crop={order.terms.crop} is_ringed aria-hidden="true"/>
    <p class="gist" role="status">
      <b class="news">{news(order, @is_due)}</b> " "
      <strong>{@title}</strong> " "
      <span class="progress">{words.progress(order)}</span>
    </p>
    <SmallPrint terms={order.terms}/>
    // A narrow screen shows this in place of the small print.
    <menus.Popover class="plain more" aria-label="Terms of {@title}" popup_label={@title}>
      view label() { <Icon name={icons.info}/> }
      <strong>{@title}</strong>
      <SmallPrint terms={order.terms}/>
    </menus.Popover>
    if @is_new {
      <ToggleButton class="answer" on.press={session.toggle_order()}>
        if order.status == :posted { "Take the order" } else { "Give it back" }
      </ToggleButton>
    }
    <i style.width="{100 * order.delivered / order.terms.size}%"></i>
  </li>
}

fn news(order: Order, is_due: Bool) -> Text {
  match order.status {
    :posted => "New order"
    :open if is_due => "Due this year"
    :open => "Taken"
    :passed => "Passed"
    :filled(_) => "Filled! {words.signed(pay)}"
    :failed => "Failed! {words.signed(-order.cost())}"
  }
}

view SmallPrint(terms: Terms) {
  <div class="terms">
    <p>{pay_and_penalty(terms)}</p>
    <p>"Packets: {packets_by_year(terms)}"</p>
  </div>
}

fn pay_and_penalty(terms: Terms) -> Text {
  match terms.penalty {
    :flat => "Pays {pay} if filled, costs {max_penalty} if not"
    :per_bushel =>
      "Pays {pay}, or costs {penalty_per_bushel} per bushel short, {max_penalty} at most"
  }
}

fn packets_by_year(terms: Terms) -> Text {
  counts = terms.packets
  List.filled_by(counts.size, at => "{counts[at]} in year {terms.first_year + at + 1}").join(", ")
}
