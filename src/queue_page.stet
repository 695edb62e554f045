// The operator's page.
import markup
import ./done_mail { UnsentMail }
import ./schedule { Batch, Line }
import ./shop { Shop }

pub const max_mails = 100

pub fn render(
  shop: Shop,
  now: Moment,
  running: Batch?,
  waiting: [Batch],
  unsent: [UnsentMail],
) -> Html {
  job_count = waiting.sum(batch => batch.lines.size)
  changeovers = waiting.count(batch => batch.changes_over)
  on_press: Html = if running is some(batch) {
    section(shop, batch, button("/batches/{batch.id}/finish", "Mark finished"))
  } else {
    "<p>The press is free.</p>"
  }

  var sections = List<Html>()
  for at, batch in waiting {
    is_next = at == 0 and running is none
    action: Html = if is_next { button("/batches/{batch.id}/start", "Mark started") } else { "" }
    sections.push(section(shop, batch, action))
  }

  """
    <nav>
    <a href="/schedule.csv">Today's schedule</a>
    <form action="/schedule.csv">
      <input type="date" name="day" aria-label="Day" required> <button>That day's schedule</button>
    </form>
    <a href="/password">Change password</a>
    {button("/logout", "Sign out")}
    </nav>
    {closed_notice(shop, now)}
    {unsent_section(unsent)}
    {on_press}
    <p>Waiting: {job_count.with_noun("job", "jobs")} in {waiting.size.with_noun("batch", "batches")},
    with {changeovers.with_noun("changeover", "changeovers")}.</p>
    {sections}
    """
}

fn closed_notice(shop: Shop, now: Moment) -> Html {
  opens = shop.calendar.next_opening(now) else return ""
  weekday = shop.zone.format("%A", opens)
  "<p class='notice'>The shop is closed. It opens on {weekday}, {shop.clock_time(opens)}.</p>"
}

fn button(path: Href, label: Str) -> Html {
  "<form method='post' action='{path}'><button>{label}</button></form>"
}

fn section(shop: Shop, batch: Batch, action: Html) -> Html {
  changeover = if batch.changes_over { "beginning with a changeover" } else { "with no changeover" }
  pause: Html = if batch.will_pause { " <strong>(pauses at closing time)</strong>" } else { "" }
  rows = batch.lines.map(line => row(shop, batch, line))

  """
    <section id="batch-{batch.id}" class="{batch.status.name}">
    <h2>{batch.setup.stock}, {batch.setup.finishing.name} <small>{batch.status.name}</small></h2>
    <p>{shop.clock_time(batch.starts)} to {shop.clock_time(batch.ends)}, {changeover}{pause}</p>
    <table>
    <tr><th>Job</th><th>Customer</th><th>Artwork</th><th>Quantity</th><th>Minutes</th><th>Due</th><th></th></tr>
    {rows}
    </table>
    {action}
    </section>
    """
}

fn row(shop: Shop, batch: Batch, line: Line) -> Html {
  job = line.job
  warning: Html = if batch.is_late_for(job) { " <strong class='late'>late</strong>" } else { "" }
  confirm = button("/jobs/{line.job_id}/remove", "Delete job {job.number}")
  removal: Html = if batch.status is :waiting {
    "<details><summary>Remove</summary>{confirm}</details>"
  } else {
    ""
  }

  """
    <tr><td class="job">{job.number}</td><td>{job.order.email}</td>
    <td><a href="/jobs/{line.job_id}/artwork">{job.artwork_name}</a></td>
    <td>{job.order.quantity.with_commas()}</td><td>{line.minutes}</td>
    <td>{shop.clock_time(job.order.due)}{warning}</td><td>{removal}</td></tr>
    """
}

fn unsent_section(unsent: [UnsentMail]) -> Html {
  if unsent.is_empty() { return "" }
  more: Html = if unsent.size > max_mails {
    "<p>There are more than these {max_mails}.</p>"
  } else {
    ""
  }

  rows = unsent.first_items(max_mails).map(mail => unsent_row(mail))

  """
    <section id="unsent-mail">
    <h2>Mail that hasn't gone</h2>
    {more}
    <table>
    <tr><th>Job</th><th>Customer</th><th>Status</th></tr>
    {rows}
    </table>
    </section>
    """
}

fn unsent_row(mail: UnsentMail) -> Html {
  status = if mail.is_given_up { "given up" } else { "still being tried" }
  "<tr><td>{mail.job_number}</td><td>{mail.address}</td><td>{status}</td></tr>"
}
