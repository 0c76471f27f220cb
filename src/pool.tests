import ./block { genesis }
import ./fixtures { requests }

fn carrying(numbers: [Int]) -> Block { Block { ..genesis, requests: requests(numbers) } }

test "a request waits again, in its old place, on a branch that lacks it" {
  var pool = Pool()
  for request in requests([1, 2, 3, 4]) { pool.submit(request) }
  expect pool.waiting([carrying([1]), carrying([2, 3])]) == requests([4])
  expect pool.waiting([carrying([1]), carrying([3])]) == requests([2, 4])
  pool.execute([carrying([1])])
  expect pool.waiting([]) == requests([2, 3, 4])
}

test "a request is executed once, however often it's submitted or committed" {
  var pool = Pool()
  pool.execute([carrying([2, 1, 2])])
  pool.submit(Request { number: 1 })
  expect pool.waiting([]) == []
  pool.execute([carrying([3, 2]), carrying([4, 3])])
  expect pool.executed.keys() == requests([2, 1, 3, 4])
}
