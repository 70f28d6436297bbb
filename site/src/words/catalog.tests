import ../rules/worker { Worker }

test "each worker has a request for each of the five days" {
  for worker in Worker.all {
    expect requests.count(request => request.sender == worker) == 5
  }
}

test "every request has its own words, and they fit on a tag" {
  expect Set.of(requests.map(request => request.topic)).size == requests.size
  for request in requests {
    expect 0 < request.ask.char_count() <= 46
    expect request.topic.starts_with("the ") and not request.story.is_blank()
    expect request.crates != 0
  }
}
