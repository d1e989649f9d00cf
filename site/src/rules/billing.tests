import ./house { honest_cuts, served_in_order }
import ./patter { Patter }

// Everyone is praised but Mimi, who comes last.
fn perform(cuts: [Int], last_patter: Patter) -> (Billing, List<Child>) {
  show = served_in_order(cuts, patter: last_patter, said_to: [:mimi])
  (billing_of(show), jealous_children(show))
}

test "a fair carving is a wonder, unless there was a fib" {
  expect perform(honest_cuts, :secret).0 == :wonder
  expect perform(honest_cuts, :fib).0 == :needless_fibber
}

test "a tie makes nobody jealous" {
  expect perform([5, 9, 15, 19, 23, 29, 35], :praise).0 == :wonder
}

test "when Mimi has five slivers to Cinder's seven, the patter decides" {
  cuts = [5, 9, 15, 19, 23, 30, 35]
  expect perform(cuts, :praise) == (:scuffle, [:mimi])
  expect perform(cuts, :secret).0 == :silver_tongue
  expect perform(cuts, :fib).0 == :humbug
}

test "two jealous children are a scuffle, and three are a riot" {
  expect perform([5, 9, 12, 21, 23, 30, 35], :praise) == (:riot, [:olga, :tuppence, :mimi])
  expect perform([5, 9, 15, 21, 23, 30, 35], :praise) == (:scuffle, [:tuppence, :mimi])
}
