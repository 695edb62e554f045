// Reads and checks the form that a customer uploads.
import error
import multipart
import smtp
import zone
import ./printing { CopiesPerHour, Finishing, Quantity, Setup, Stock }
import ./shop { Shop }
import ./state { FormId, Order }

// The due time may have gone by, since a form that's sent again is read in the same way.
pub fn read_order(shop: Shop, fields: multipart.Fields) -> Order {
  // The stock is the one in the form, and the shop has it.
  claim if succeeds {
    fields.get("stock") returns some(stock)
      and result.setup.stock == stock.trim()
      and shop.copies_per_hour.get(result.setup.stock) == result.copies_per_hour
  }

  (stock, copies_per_hour) = known_stock(shop, required(fields, "stock"))
  finishing = error.check_field(
    "finishing",
    Finishing.from_name(required(fields, "finishing")),
    "must be lamination, folding or binding",
  )
  quantity = error.check_field(
    "quantity",
    read_quantity(required(fields, "quantity")),
    "must be a whole number from 1 to 1,000,000",
  )
  due = error.check_field(
    "due",
    read_due(required(fields, "due"), shop.zone),
    "must be a date and time, written as YYYY-MM-DDTHH:MM",
  )
  address = error.check_field(
    "email",
    smtp.Address.parse_international(required(fields, "email")),
    "must be an email address",
  )

  Order {
    email: address.as_str(),
    setup: Setup { stock, finishing },
    quantity,
    due,
    copies_per_hour,
  }
}

// Each copy of the form that's served has its own id. A script needn't send one.
pub fn read_form_id(fields: multipart.Fields) -> FormId? {
  text = try fields.get("form_id")
  if text.is_empty() { return none }
  error.check_field("form_id", FormId.of(text), "must have at most 100 bytes")
}

pub fn check_artwork_size(shop: Shop, size: Size) {
  claim succeeds == (0 < size <= shop.max_artwork_bytes)

  if size == 0 {
    fail error.with_field(error.bad_request("is empty"), "artwork")
  }

  if size > shop.max_artwork_bytes {
    fail error.with_field(error.new(413, "is over {shop.max_artwork_bytes} bytes"), "artwork")
  }
}

fn required(fields: multipart.Fields, name: Str) -> Text {
  error.check_field(name, fields.get(name), "is needed").trim()
}

fn known_stock(shop: Shop, name: Str) -> (Stock, CopiesPerHour) {
  stock = error.check_field("stock", Stock.of(name), "isn't one that the shop has")
  (
    stock,
    error.check_field("stock", shop.copies_per_hour.get(stock), "isn't one that the shop has"),
  )
}

fn read_quantity(text: Str) -> Quantity? { Quantity.of(try text.to_int()) }

// A time with no offset is on the shop's clock. Where a change of the clocks gives it two readings,
// the earlier one is the one that can't disappoint the customer.
fn read_due(text: Str, local: zone.Zone) -> Moment? {
  if not text.contains(":") { return none }  // A date alone would be read as its first midnight.

  match (try zone.parse_iso8601(text)).moment_in(local) {
    :unique(moment) | :ambiguous(moment, _) | :skipped(moment, _) => moment.round_down(1m)
  }
}
