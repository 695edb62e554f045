import server/saved_state
import ./printing { Setup }

test "a full queue takes no more jobs until one leaves it" {
  var state = State {}, tx = saved_state.fake_tx("", Moment.epoch())
  setup = Setup { stock: "gloss", finishing: :folding }
  order = Order { email: "a@b.c", setup, quantity: 1, due: Moment.epoch(), copies_per_hour: 1 }
  artwork = attachments.fake_file("a")
  first = add_job(edit state, edit tx, order, artwork, "a", "form")
  for _ in 1..5_000 { _ = add_job(edit state, edit tx, order, artwork, "a", none) }

  expect add_job(edit state, edit tx, order, artwork, "a", none) fails error.Error {
    status: 409,
    ..,
  }

  expect add_job(edit state, edit tx, order, artwork, "a", "form") == first
  remove_waiting_job(edit state, first)
  expect add_job(edit state, edit tx, order, artwork, "a", none) != first
}
