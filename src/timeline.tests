test "a value holds from its day until the next change" {
  var letters = starting(10, 'a')
  letters.add(20, 'b')
  expect letters.on(9) is none
  expect letters.on(each(10, 19)) == 'a'
  expect letters.on(each(20, 9999)) == 'b'
}

test "of two changes on one day the later holds, and both stay in the history" {
  var letters = starting(10, 'a')
  letters.add(20, 'b')
  letters.add(20, 'c')
  expect letters.on(20) == 'c'
  expect letters.periods() == [
    Period { span: Span { first: 10, last: 20 }, value: 'a' },
    Period { span: Span { first: 20, last: 20 }, value: 'b' },
    Period { span: Span { first: 20, last: none }, value: 'c' },
  ]
}
