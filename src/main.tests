// Sends the whole server requests that are made up at random.
import server/request_search
import server/scenarios
import ./customers { set_up_customer }
import ./scene { with_server }

with scenarios

test "no sequence of requests gets a 500" (seed: request_search.Seed) {
  set_time_limit(10m)
  request_search.run(with_server, seed, set_up_customer, requests: 150)
}
