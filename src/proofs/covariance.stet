// Why a change to each entry makes the same change to the covariance of any two rows.
part of covariance

proof fn mixing_is_linear(
  covariance: Covariance,
  mix: Covariance,
  times: Int,
  weight: Int,
  source: [Int],
) {
  require mix.entries.size == covariance.entries.size, source.size == covariance.entries.size
  require every i in 0..source.size {
    every j in 0..source.size {
      mix.entries[i][j].value()
        == times * covariance.entries[i][j].value() - weight * source[i] * source[j]
    }
  }

  claim every a: List<Int> {
    every b: List<Int> {
      if covariance.covers(a) and covariance.covers(b) {
        mix.between(a, b)
          == times * covariance.between(a, b) - weight * dot(a, source) * dot(b, source)
      }
    }
  } by {
    spec part = -weight * dot(b, source)
    prove every i in 0..source.size {
      mix.shares(b)[i] == times * covariance.shares(b)[i] + part * source[i]
    } by {
      spec line = values(covariance.entries[i])
      dot_linear(b, line, source, values(mix.entries[i]), times, -weight * source[i])
    }

    dot_linear(a, covariance.shares(b), source, mix.shares(b), times, part)
  }
}
