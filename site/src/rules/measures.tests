import ../helpers { archive_of }

test "a conversation's figures leave out follow-ups to oneself and waits that run backward" {
  log = """
    2019-03-04 21:00 <ana> which cable?
    2019-03-04 21:01 <ana> > which cable <- for the router
    2019-03-04 21:05 <bo> > for the router <- the red one
    2000-01-01 00:00 <cy> > the red one <- is it long enough?
    2019-03-04 21:25 <ana> > the red one <- gracias
    """
  measured = of_conversation(archive_of([log]), 3)
  expect measured.replies.map(it => (it.message, it.wait)) == [(2, 240), (3, none), (4, 1200)]
  expect measured.median_wait == 720 and measured.longest_wait == 1200
  expect measured.people == ["ana", "bo", "cy"] and measured.unanswered == [3]
}
