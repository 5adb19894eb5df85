// The package's rules, stated of the calls that its users make. This file is only here for its
// proofs.

import ./intervals { Interval, Proportion, Rate, Stratum, StratumPair }

pub fn one_proportion(sample: Proportion, level: F64, exact_below: Int) -> Interval {
  claim succeeds == (0.0 < level < 1.0)
  claim if succeeds { result.estimate == F64(sample.events) / F64(sample.trials) }
  claim if succeeds {
    0.0 <= result.lower <= result.estimate <= result.upper <= 1.0
  }

  claim if succeeds and sample.events == 0 { result.lower == 0.0 and result.upper > 0.0 }
  claim if succeeds and sample.events == sample.trials {
    result.lower < 1.0 and result.upper == 1.0
  }

  claim if succeeds {
    is_small = sample.events < exact_below or sample.trials - sample.events < exact_below
    result.method == if is_small { :clopper_pearson } else { :wilson }
  }

  prove F64(sample.trials) / F64(sample.trials) == 1.0
  intervals.single(sample, level, exact_below)
}

pub fn one_rate(sample: Rate, level: F64, exact_below: Int) -> Interval {
  claim succeeds == (0.0 < level < 1.0)
  claim if succeeds { result.estimate == F64(sample.events) / sample.exposure }
  claim if succeeds { 0.0 <= result.lower <= result.estimate <= result.upper }
  claim if succeeds and sample.events == 0 { result.lower == 0.0 and result.upper > 0.0 }
  claim if succeeds {
    result.method == if sample.events < exact_below { :garwood } else { :poisson_score }
  }

  intervals.single(sample, level, exact_below)
}

pub fn proportion_difference(first: Proportion, second: Proportion, level: F64) -> Interval {
  claim succeeds == (0.0 < level < 1.0)
  claim if succeeds {
    -1.0 <= result.lower <= result.estimate <= result.upper <= 1.0
  }

  intervals.difference(first, second, level)
}

pub fn proportion_ratio(first: Proportion, second: Proportion, level: F64) -> Interval {
  claim succeeds == (0.0 < level < 1.0)
  claim if succeeds { 0.0 <= result.lower <= result.estimate <= result.upper }
  claim if succeeds and first.events == 0 { result.lower == 0.0 }

  intervals.ratio(first, second, level)
}

pub fn standardized_proportion(strata: [Stratum<Proportion>], level: F64) -> Interval {
  claim if succeeds {
    0.0 <= result.lower <= result.estimate <= result.upper <= 1.0
  }

  claim if succeeds and strata.all(stratum => stratum.sample.events == 0) { result.lower == 0.0 }

  intervals.standardized(strata, level)
}

pub fn standardized_proportion_difference(
  strata: [StratumPair<Proportion>],
  level: F64,
) -> Interval {
  claim if succeeds {
    -1.0 <= result.lower <= result.estimate <= result.upper <= 1.0
  }

  intervals.standardized_difference(strata, level)
}

pub fn standardized_proportion_ratio(strata: [StratumPair<Proportion>], level: F64) -> Interval {
  claim if succeeds { 0.0 <= result.lower <= result.estimate <= result.upper }
  claim if succeeds and strata.all(stratum => stratum.first.events == 0) { result.lower == 0.0 }

  intervals.standardized_ratio(strata, level)
}

pub fn rate_difference(first: Rate, second: Rate, level: F64) -> Interval {
  claim succeeds == (0.0 < level < 1.0)
  claim if succeeds { result.lower < result.upper }

  intervals.difference(first, second, level)
}

pub fn rate_ratio(first: Rate, second: Rate, level: F64) -> Interval {
  claim succeeds == (0.0 < level < 1.0)
  claim if succeeds { 0.0 <= result.lower <= result.estimate <= result.upper }
  claim if succeeds and first.events == 0 { result.lower == 0.0 }

  intervals.ratio(first, second, level)
}

pub fn standardized_rate(strata: [Stratum<Rate>], level: F64) -> Interval {
  claim if succeeds { 0.0 <= result.lower <= result.estimate <= result.upper }
  claim if succeeds and strata.all(stratum => stratum.sample.events == 0) { result.lower == 0.0 }

  intervals.standardized(strata, level)
}

pub fn standardized_rate_ratio(strata: [StratumPair<Rate>], level: F64) -> Interval {
  claim if succeeds { 0.0 <= result.lower <= result.estimate <= result.upper }
  claim if succeeds and strata.all(stratum => stratum.first.events == 0) { result.lower == 0.0 }

  intervals.standardized_ratio(strata, level)
}
