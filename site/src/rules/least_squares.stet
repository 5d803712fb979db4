// Least squares by the normal equations, for terms that can be accepted or turned down in order.
import math

// The sums over all the observations. `products[i][j]` is of term i times term j, where j <= i.
pub type Sums { products: List<List<F64>>, targets: List<F64> }

pub fn Sums.new(term_count: Size) -> Sums {
  Sums {
    products: List.filled_by(term_count, i => List.filled(i + 1, 0.0)),
    targets: List.filled(term_count, 0.0),
  }
}

// Adds a batch of observations. Each term's column has its value at each of them.
pub fn Sums.add(edit self, columns: [List<F64>], observed: [F64]) {
  for i, column in columns {
    for j in 0..=i { @products[i][j] += math.dot(column, columns[j]) }
    @targets[i] += math.dot(column, observed)
  }
}

// The terms that have been accepted, and the Cholesky factor of their products. Each one's spread
// is 1 over the sum of squares of the part of it that all the others together can't imitate.
pub type Solver { accepted: List<Int>, factor: List<List<F64>>, spreads: List<F64> }

pub fn Solver.new() -> Solver { Solver { accepted: [], factor: [], spreads: [] } }

// Accepts all of `terms` or none. Each has to come after those that were offered before, and the
// part of it that they can't imitate has to have a sum of squares of at least `least_own`. It also
// has to leave each of them at least `least_left` of its own.
pub fn Solver.accept(edit self, sums: Sums, terms: [Int], least_own: F64, least_left: F64) -> Bool {
  size_before = @accepted.size
  var spreads = copy @spreads
  for term in terms {
    var row = @solve_lower(@accepted.map(other => sums.products[term][other]))
    own = sums.products[term][term] - math.dot(row, row)
    for i, share in @solve_upper(row) { spreads[i] += share * share / own }
    if own < least_own or spreads.any(spread => spread * least_left > 1.0) {
      @accepted.truncate(size_before)
      @factor.truncate(size_before)
      return false
    }

    row.push(own.sqrt())
    spreads.push(1.0 / own)
    @accepted.push(term)
    @factor.push(row)
  }

  @spreads = spreads
  true
}

// The best weight for each accepted term, in the order that they were accepted.
pub fn Solver.weights(self, sums: Sums) -> List<F64> {
  @solve_upper(@solve_lower(@accepted.map(term => sums.targets[term])))
}

fn Solver.solve_upper(self, take right: List<F64>) -> List<F64> {
  for i in reverse 0..right.size {
    right[i] /= @factor[i][i]
    for j in 0..i { right[j] -= @factor[i][j] * right[i] }
  }

  right
}

fn Solver.solve_lower(self, right: [F64]) -> List<F64> {
  var solution = List<F64>()
  for i, row in @factor {
    solution.push((right[i] - math.dot(row[..i], solution)) / row[i])
  }

  solution
}
