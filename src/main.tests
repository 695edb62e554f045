// These find each route by themselves, including any that's added later.
import server/access_test { Customer }
import server/request_search
import server/scenarios { anonymous }
import server/two_worlds
import ./scenes { Repeat, Upload, mark_first_batch, operator, shown_batches, with_server }

// Customers have no accounts, so the only people who sign in are staff, who share everything.
fn set_up_shop(name: Str) -> Customer {
  pat = operator()
  for finishing in ["folding", "binding", "lamination"] {
    receipt = Upload { email: "{name}@example.com", file_name: "{name}.pdf", finishing }.send()
      .header("location")
    _ = anonymous().get(receipt)
    _ = pat.get("{receipt}/artwork")
    if finishing == "folding" { _ = Repeat { receipt }.send() }
    if finishing == "binding" { _ = pat.post("{receipt}/remove", "", :form) }
  }

  mark_first_batch(pat, ["start", "finish"])
  Customer { people: [pat] }
}

test "no route shows a guest a customer's address or artwork" with scenarios {
  set_time_limit(5m)
  access_test.run(with_server, set_up_shop, [:shared("/*")])
}

test "a guest who has the link can't tell whose job it is, or what's printed" with scenarios {
  two_worlds.run(with_server, worlds => {
    (pat, guest) = (operator(), anonymous())
    other = Upload { email: "bo@example.org", file_name: "poster.png", artwork: "a poster" }
    sent = worlds.secretly_either(pat, [guest], () => Upload {}.send(), () => other.send())
    receipt = sent.header("location")
    expect guest.get(receipt).contains("in the queue")

    // The guest's own upload is the same as the secret one in only one of the worlds.
    expect guest.get(Upload {}.send().header("location")).contains("Job 2")

    repeat = Repeat { receipt, form_id: "chosen" }
    expect guest.get(guest.post("{receipt}/again", repeat.body(), :form).header("location"))
      .contains("Job 3")

    // Nor does a guess that has all that the guest chose for the repeat lead to it.
    guess = Upload { quantity: repeat.quantity, due: repeat.due, form_id: repeat.form_id }
    expect guest.get(guess.send().header("location")).contains("Job 4")

    batch = shown_batches(pat.get("/queue"))[0]
    for step in ["start", "finish"] {
      expect batch.mark(pat, step).status() == 303
      expect guest.get(receipt).status() == 200
    }
  })
}

test "no sequence of requests breaks a rule" (seed: request_search.Seed) with scenarios {
  request_search.run(with_server, seed, set_up_shop)
}
