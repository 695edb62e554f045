// These find each route by themselves, including any that's added later.
import server/access_test { Customer }
import server/request_search
import server/scenarios { anonymous }
import ./scenes { Upload, operator, shown_batches, with_server }

// Customers have no accounts, so the only people who sign in are staff, who share everything.
fn set_up_shop(name: Str) -> Customer {
  pat = operator()
  for finishing in ["folding", "binding", "lamination"] {
    receipt = Upload { email: "{name}@example.com", file_name: "{name}.pdf", finishing }.send()
      .header("location")
    _ = anonymous().get(receipt)
    _ = pat.get("{receipt}/artwork")
    if finishing == "binding" { _ = pat.post("{receipt}/remove", "", :form) }
  }

  batch = shown_batches(pat.get("/queue"))[0]
  for step in ["start", "finish"] { _ = batch.mark(pat, step) }
  Customer { people: [pat] }
}

test "no route shows a guest a customer's address or artwork" with scenarios {
  set_time_limit(5m)
  access_test.run(with_server, set_up_shop, [:shared("/*")])
}

test "no sequence of requests breaks a rule" (seed: request_search.Seed) with scenarios {
  request_search.run(with_server, seed, set_up_shop)
}
