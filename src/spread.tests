test "it's the sample standard deviation, over the net titre" {
  expect rsd([24.5, 24.55, 24.6], 73.65) == 0.2 and rsd([24.5, 24.55, 24.6], 72) == 0.21
  expect rsd([0.45, 0.47], 0.82) == 3.45 and rsd([10, 10], 20) == 0
}

test "a half goes to the even digit" {
  expect rsd([7.99, 8, 8.01], 24) == 0.12 and rsd([7.97, 8, 8.03], 24) == 0.38
  expect rsd([7.99, 8, 8.01], 23.995) == 0.13 and rsd([7.97, 8, 8.03], 24.005) == 0.37
}

test "the widest spread fits, over the least and the greatest net titre" {
  titres = List<Titre>.filled(5, 999_995) + List<Titre>.filled(5, 1_000_000)
  expect rsd(titres, 0.005) == 527_046.28 and rsd(titres, 9_999_975) == 0
}
