test "the scene is walked in order, and then the troublesome passages until they're clean" {
  var practice = Practice(3), order = List<Size>()
  practice.start([true, true, true])
  for has_notes in [true, false, true, true, false, false] {
    order.push(practice.queue[0])
    if has_notes { practice.count_first_note() }
    practice.finish_walk(if has_notes { :noted } else { :clean_off_book })
  }

  expect order == [0, 1, 2, 0, 2, 0] and practice.queue.is_empty()
  expect practice.progress.map(each => each.walks) == [3, 1, 2]
  expect practice.progress.all(each => each.standing is :learned)
}

test "a passage that's set aside doesn't come around" {
  var practice = Practice(2)
  practice.start([true, true])
  practice.count_first_note()
  practice.finish_walk(:noted)
  practice.set_aside(0)
  expect practice.queue == [1] and practice.progress[0].standing is :set_aside
}

test "setting aside a learned passage changes nothing" {
  var practice = Practice(2)
  practice.start([true, true])
  practice.finish_walk(:clean_off_book)
  practice.set_aside(0)
  expect practice.queue == [1] and practice.progress[0].standing is :learned
}
