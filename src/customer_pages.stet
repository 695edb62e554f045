// The pages that customers see.
import markup
import time
import ./opening_hours { Span, Weekday }
import ./printing { Finishing }
import ./schedule { Status }
import ./shop { Shop }
import ./state { Job }

pub fn order_form(shop: Shop, form_id: Str, now: Moment) -> Html {
  stocks = shop.copies_per_hour.map((stock, _) => choice(stock))
  finishings = Finishing.all.map(finishing => choice(finishing.name))

  """
    <form class="fields" method="post" action="/jobs" enctype="multipart/form-data">
    <input type="hidden" name="form_id" value="{form_id}">
    <label>Artwork (up to {shop.max_artwork_bytes.with_commas()} bytes)
      <input type="file" name="artwork" required></label>
    <label>Paper stock <select name="stock">{stocks}</select></label>
    <label>Finishing <select name="finishing">{finishings}</select></label>
    <label>Quantity <input type="number" name="quantity" min="1" max="1000000" required></label>
    {due_field(shop, now)}
    <label>Your email address <input type="email" name="email" required></label>
    <button>Send the job</button>
    </form>
    {if shop.opening_hours is some(spans) { week(spans) } else { "" }}
    {coming_closed_days(shop, now)}
    """
}

fn due_field(shop: Shop, now: Moment) -> Html {
  """
    <label>Due, by the shop's clock (it's {shop.zone.format("%H:%M %Z", now)} now)
      <input type="datetime-local" name="due" required></label>
    """
}

fn week(spans: [Span]) -> Html {
  rows = Weekday.all.map(day => day_row(day, spans.filter(span => span.day == day)))
  "<section class='hours'><h2>Opening hours</h2><table>{rows}</table></section>"
}

fn day_row(day: Weekday, spans: [Span]) -> Html {
  hours = if spans.is_empty() { "closed" } else { spans.map(span => span.hours()).join(", ") }
  "<tr><th>{day.title}</th><td>{hours}</td></tr>"
}

const days_of_notice = 60

fn coming_closed_days(shop: Shop, now: Moment) -> Html {
  today = shop.zone.to_local(now).date
  var dates = shop.closed_days.filter(date => 0 <= time.days_between(today, date) <= days_of_notice)
  if dates.is_empty() { return "" }
  dates.sort_by(date => date.day_number())
  dates.dedup()
  items: List<Html> = dates.map(date => "<li>{date}</li>")
  "<section class='hours'><h2>Closed days</h2><ul>{items}</ul></section>"
}

fn choice(name: Str) -> Html { "<option value='{name}'>{name}</option>" }

// Anyone who has the link sees this, so it leaves out the customer's address and their artwork.
pub fn receipt(shop: Shop, id: Str, job: Job, status: Status, form_id: Str, now: Moment) -> Html {
  order = job.order
  progress = match status {
    :waiting => "Your job is in the queue. We'll mail you when it's done."
    :running => "Your job is on the press. We'll mail you when it's done."
    :finished => "Your job is done."
  }

  """
    <section>
    <p>{progress}</p>
    <dl>
    <dt>Paper stock</dt><dd>{order.setup.stock}</dd>
    <dt>Finishing</dt><dd>{order.setup.finishing.name}</dd>
    <dt>Quantity</dt><dd>{order.quantity.with_commas()}</dd>
    <dt>Due</dt><dd>{shop.clock_time(order.due)}</dd>
    </dl>
    </section>
    <form class="fields" method="post" action="/jobs/{id}/again">
    <input type="hidden" name="form_id" value="{form_id}">
    <h2>Order this again</h2>
    <p>Keep this page's link to order the same artwork, paper and finishing again.</p>
    <label>Quantity
      <input type="number" name="quantity" value="{order.quantity}" min="1" max="1000000" required>
    </label>
    {due_field(shop, now)}
    <button>Order it again</button>
    </form>
    <p><a href="/">Send another job</a></p>
    """
}
