// Least squares by the normal equations, for terms that can be accepted or turned down in order.
import math

// The sums over all the observations. `products[i][j]` is of term i times term j, where j <= i.
pub type Sums { products: List<List<F64>>, targets: List<F64> }

pub fn Sums.new(term_count: Size) -> Sums {
  Sums {
    products: List.filled_by(term_count, i => List.filled(i + 1, 0.0)),
    targets: List.filled(term_count, 0.0),
  }
}

// Adds a batch of observations. Each term's column has its value at each of them.
pub fn Sums.add(edit self, columns: [List<F64>], observed: [F64]) {
  for i, column in columns {
    for j in 0..=i { @products[i][j] += math.dot(column, columns[j]) }
    @targets[i] += math.dot(column, observed)
  }
}

// The terms that have been accepted, and the Cholesky factor of their products.
pub type Solver { accepted: List<Int>, factor: List<List<F64>> }

pub fn Solver.new() -> Solver { Solver { accepted: [], factor: [] } }

// Accepts all of `terms` or none. Each has to come after those that were offered before, and the
// part of it that they can't imitate has to have a sum of squares of at least `least_own`.
pub fn Solver.accept(edit self, sums: Sums, terms: [Int], least_own: F64) -> Bool {
  size_before = @accepted.size
  for term in terms {
    var row = @solve_lower(@accepted.map(other => sums.products[term][other]))
    own = sums.products[term][term] - math.dot(row, row)
    if own < least_own {
      @accepted.truncate(size_before)
      @factor.truncate(size_before)
      return false
    }

    row.push(own.sqrt())
    @accepted.push(term)
    @factor.push(row)
  }

  true
}

// The best weight for each accepted term, in the order that they were accepted.
pub fn Solver.weights(self, sums: Sums) -> List<F64> {
  var weights = @solve_lower(@accepted.map(term => sums.targets[term]))
  for i in reverse 0..weights.size {
    weights[i] /= @factor[i][i]
    for j in 0..i { weights[j] -= @factor[i][j] * weights[i] }
  }

  weights
}

fn Solver.solve_lower(self, right: [F64]) -> List<F64> {
  var solution = List<F64>()
  for i, row in @factor {
    solution.push((right[i] - math.dot(row[..i], solution)) / row[i])
  }

  solution
}
