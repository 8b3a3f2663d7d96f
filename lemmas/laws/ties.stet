// Why the curve is never half way between two pixels. If it were, a radius could be halved forever.
part of proved

proof fn no_point_is_half_way(a: Int, b: Int, u: Int, odd: Int) {
  require a >= 1, b >= 1, odd % 2 != 0
  claim excess(a, b, 2 * u, odd) != 0

  no_odd_solution(a, b, 2 * u, odd, 1)
}

// An odd q rules out (b * p)² + (a * q)² = (2 * k * a * b)².
proof fn no_odd_solution(a: Int, b: Int, p: Int, q: Int, k: Int) {
  require a >= 1, q % 2 != 0
  decreases a
  claim (b * p) * (b * p) + (a * q) * (a * q) != 4 * ((k * a * b) * (k * a * b))

  if (b * p) * (b * p) + (a * q) * (a * q) != 4 * ((k * a * b) * (k * a * b)) { return }
  both_are_even(b * p, a * q, (k * a * b) * (k * a * b))
  a_factor_is_even(a, q)
  a_factor_is_even(b, p)
  if p % 2 == 0 {
    no_odd_solution(a / 2, b, p / 2, q, k)
  } else {
    no_odd_solution(a / 2, b / 2, p, q, 2 * k)
  }
}

proof fn both_are_even(x: Int, y: Int, n: Int) {
  require x * x + y * y == 4 * n
  claim x % 2 == 0, y % 2 == 0

  square_leaves_parity(x)
  square_leaves_parity(y)
}

proof fn square_leaves_parity(n: Int) {
  claim n * n % 4 == if n % 2 == 0 { 0 } else { 1 }
}

proof fn a_factor_is_even(x: Int, y: Int) {
  require x * y % 2 == 0
  claim x % 2 == 0 or y % 2 == 0
}
