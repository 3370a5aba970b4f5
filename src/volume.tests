test "a scaled sample is rounded toward zero" {
  expect scaled(-1501, 200) == -3002
  expect scaled(-1501, 50) == -750 and scaled(1501, 50) == 750
  expect scaled(-1, 99) == 0 and scaled(-32768, 0) == 0
}

test "a sample can be scaled up to the limits of 16 bits, and no further" {
  expect scaled(32767, 100) == 32767 and scaled(-32768, 100) == -32768
  expect scaled(32443, 101) == 32767 and scaled(32444, 101) is none
  expect scaled(-32444, 101) == -32768 and scaled(-32445, 101) is none
  expect scaled(8191, 400) == 32764 and scaled(8192, 400) is none
  expect scaled(-8192, 400) == -32768 and scaled(-8193, 400) is none
}

test "the loudest volume is set by the largest sample, on either side of zero" {
  expect loudest_for([], 400) == 400 and loudest_for([0, 8191, -8192], 400) == 400
  expect loudest_for([9000, -16384, 10], 400) == 200 and loudest_for([16384, -9000], 400) == 199
  expect loudest_for([-32768, 32767], 400) == 100 and loudest_for([9000], 150) == 150
}
