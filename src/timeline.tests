test "a value holds from its day until the next change" {
  var letters = starting(10, 'a')
  letters.add(20, 'b')
  expect letters.on(9) is none
  expect letters.on(each(10, 19)) == 'a'
  expect letters.on(each(20, 9999)) == 'b'
}

test "of two changes on one day the later holds, and both stay in the history" {
  var letters = starting(10, 'a')
  letters.add(20, 'b')
  letters.add(20, 'c')
  expect letters.on(20) == 'c'
  expect letters.periods() == [
    Period { span: Span { first: 10, last: 20 }, value: 'a' },
    Period { span: Span { first: 20, last: 20 }, value: 'b' },
    Period { span: Span { first: 20, last: none }, value: 'c' },
  ]
}

test "a search finds the first day that ends with a value" {
  var letters = starting(10, 'a')
  letters.add(20, 'b')
  letters.add(20, 'c')
  letters.add(30, 'b')
  expect letters.first_day_where(0, letter => letter == 'a') == 0
  expect letters.first_day_where(19, letter => letter == 'a') == 19
  expect letters.first_day_where(20, letter => letter == 'a') is none
  expect letters.first_day_where(0, letter => letter == 'b') == 30
}
