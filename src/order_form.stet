// Reads and checks the form that a customer uploads, and the one that orders a job again.
import error
import multipart
import smtp
import zone
import server/http
import ./printing { CopiesPerHour, Finishing, Quantity, Setup, Stock }
import ./shop { Shop }
import ./state { FormId, Order }

// The due time may have gone by, since a form that's sent again is read in the same way.
pub fn read_order(shop: Shop, fields: multipart.Fields) -> Order {
  // The stock is the one in the form, and the shop has it.
  claim if succeeds {
    fields.get("stock") returns some(stock)
      and result.setup.stock == stock.trim()
      and shop.copies_per_hour.get(result.setup.stock) == result.copies_per_hour
  }

  (stock, copies_per_hour) = known_stock(shop, required("stock", fields.get("stock")))
  finishing = error.check_field(
    "finishing",
    Finishing.from_name(required("finishing", fields.get("finishing"))),
    "must be lamination, folding or binding",
  )
  quantity = checked_quantity(fields.get("quantity"))
  due = checked_due(shop, fields.get("due"))
  address = error.check_field(
    "email",
    smtp.Address.parse_international(required("email", fields.get("email"))),
    "must be an email address",
  )

  Order {
    email: address.as_str(),
    setup: Setup { stock, finishing },
    quantity,
    due,
    copies_per_hour,
  }
}

// The fields are text, so that they're checked just as the order form's are.
pub data RepeatForm is http.Form { quantity: Text?, due: Text?, form_id: Text? }

pub fn RepeatForm.of(fields: multipart.Fields) -> RepeatForm {
  RepeatForm {
    quantity: fields.get("quantity"),
    due: fields.get("due"),
    form_id: fields.get("form_id"),
  }
}

// As in read_order, the due time may have gone by.
pub fn read_repeat(shop: Shop, original: Order, form: RepeatForm) -> Order {
  // The quantity and the due time are the form's, and the rate is today's.
  claim if succeeds {
    checked_quantity(form.quantity) returns result.quantity
      and checked_due(shop, form.due) returns result.due
      and shop.copies_per_hour.get(original.setup.stock) == result.copies_per_hour
  }

  claim if succeeds {
    result.setup == original.setup and result.email == original.email
  }

  (_, copies_per_hour) = known_stock(shop, original.setup.stock)
  quantity = checked_quantity(form.quantity)
  due = checked_due(shop, form.due)
  Order { ..original, quantity, due, copies_per_hour }
}

// Each copy of a form that's served has its own id. A script needn't send one.
pub fn read_form_id(field: Str?) -> FormId? {
  text = try field
  if text.is_empty() { return none }
  error.check_field("form_id", FormId.of(text), "must have at most 100 bytes")
}

pub fn check_artwork_size(shop: Shop, size: Size) {
  claim succeeds == (0 < size <= shop.max_artwork_bytes)

  if size == 0 {
    fail error.with_field(error.bad_request("is empty"), "artwork")
  }

  if size > shop.max_artwork_bytes {
    fail error.with_field(error.new(413, "is over {shop.max_artwork_bytes} bytes"), "artwork")
  }
}

fn required(name: Str, field: Str?) -> Text { error.check_field(name, field, "is needed").trim() }

fn known_stock(shop: Shop, name: Str) -> (Stock, CopiesPerHour) {
  stock = error.check_field("stock", Stock.of(name), "isn't one that the shop has")
  (
    stock,
    error.check_field("stock", shop.copies_per_hour.get(stock), "isn't one that the shop has"),
  )
}

fn checked_quantity(field: Str?) -> Quantity {
  error.check_field(
    "quantity",
    read_quantity(required("quantity", field)),
    "must be a whole number from 1 to 1,000,000",
  )
}

fn checked_due(shop: Shop, field: Str?) -> Moment {
  error.check_field(
    "due",
    read_due(required("due", field), shop.zone),
    "must be a date and time, written as YYYY-MM-DDTHH:MM",
  )
}

fn read_quantity(text: Str) -> Quantity? { Quantity.of(try text.to_int()) }

// A time with no offset is on the shop's clock. Where a change of the clocks gives it two readings,
// the earlier one is the one that can't disappoint the customer.
fn read_due(text: Str, local: zone.Zone) -> Moment? {
  if not text.contains(":") { return none }  // A date alone would be read as its first midnight.

  match (try zone.parse_iso8601(text)).moment_in(local) {
    :unique(moment) | :ambiguous(moment, _) | :skipped(moment, _) => moment.round_down(1m)
  }
}
