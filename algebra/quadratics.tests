fn solved(a: Int, b: Int, c: Int) -> Text {
  match solve(Integer.from_int(a), Integer.from_int(b), Integer.from_int(c)) {
    :one(x) => "{x.s} : {x.t}"
    :two(x, y) => "{x.s} : {x.t} and {y.s} : {y.t}"
    :imaginary => "imaginary"
    :irrational => "irrational"
    :everything => "everything"
  }
}

test solved {
  1, 0, -4 => "2 : 1 and -2 : 1"
  0, 1, 3  => "3 : -2 and -2 : 0"
  0, -1, 0 => "2 : 0 and 0 : 2"
  1, -3, 9 => "3 : 1"
  0, 0, 5  => "5 : 0"
  1, 0, 1  => "imaginary"
  1, 0, -2 => "irrational"
  0, 0, 0  => "everything"
}
