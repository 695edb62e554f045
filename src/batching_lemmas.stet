// The lemmas behind the claims in batching.stet. Nothing here changes what's claimed.
part of batching

// Sorting

proof fn stable_sort_is_plain_order(queue: [Job], sorted: [Job]) {
  require is_by_due_time(sorted), keeps_ties(sorted, queue, (a, b) => a.due < b.due)
  claim sorted == plain_order(queue)

  plain_order_keeps_ties(queue)
  keeps_ties_by_indexes(plain_order(queue), queue, arrivals(queue), (a, b) => a.due < b.due)
  stable_sorts_agree(sorted, plain_order(queue), queue, (a, b) => a.due < b.due)
}

// Where in the queue each job of its plain order is.
spec fn arrivals(queue: [Job]) -> [Int] {
  claim result.size == queue.size
  claim every at: Int {
    result.count_of(at) == if 0 <= at < queue.size { 1 } else { 0 }
  }

  last = queue.last() else return []
  earlier = arrivals(queue[..queue.size - 1])
  place = place_on_arrival(plain_order(queue[..queue.size - 1]), last)
  earlier[..place] + [queue.size - 1] + earlier[place..]
}

proof fn plain_order_keeps_ties(queue: [Job]) {
  spec plain = plain_order(queue)
  spec came = arrivals(queue)
  claim every at in 0..queue.size { 0 <= came[at] < queue.size and plain[at] == queue[came[at]] }
  claim every later in 0..queue.size {
    every at in 0..later { came[at] < came[later] or plain[at].due < plain[later].due }
  }

  if queue.size > 0 { plain_order_keeps_ties(queue[..queue.size - 1]) }
}
