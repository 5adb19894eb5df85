// A program that uses the package: two valve designs, two fleets and two towns.

import intervals { Proportion, Rate, Stratum, StratumPair }

fn compare_valves() {
  current = Proportion(3, 40)
  redesign = Proportion(0, 25)
  Console.print("Valve failures per trial")
  Console.print("  current     {intervals.single(current).to_fixed(3)}")
  Console.print("  redesign    {intervals.single(redesign).to_fixed(3)}")
  Console.print("  difference  {intervals.difference(redesign, current).to_fixed(3)}")
}

fn compare_fleets() {
  // A rate comes out in the unit of its exposure, which here is a million miles.
  vans = Rate(112, 48.0)
  trucks = Rate(2, 3.5)
  Console.print("Crashes per million miles")
  Console.print("  vans        {intervals.single(vans).to_fixed(2)}")
  Console.print("  trucks      {intervals.single(trucks).to_fixed(2)}")
  Console.print("  ratio       {intervals.ratio(vans, trucks, level: 0.9).to_fixed(2)}")
}

fn compare_towns() {
  // Seaside's people are older, so both towns' age bands get the weights of one standard
  // population.
  by_age = [
    StratumPair { first: Rate(0, 2.1), second: Rate(9, 14.0), weight: 45.0 },
    StratumPair { first: Rate(14, 3.4), second: Rate(38, 9.2), weight: 35.0 },
    StratumPair { first: Rate(231, 6.0), second: Rate(97, 2.3), weight: 20.0 },
  ]
  seaside = by_age.map(band => Stratum { sample: band.first, weight: band.weight })
  Console.print("Deaths per 1,000 person-years, standardized by age")
  Console.print("  Seaside     {intervals.standardized(seaside).to_fixed(2)}")
  Console.print("  ratio       {intervals.standardized_ratio(by_age).to_fixed(2)}")
}

fn main() {
  compare_valves()
  compare_fleets()
  compare_towns()
}
