// The plan of a test, as the lab writes it in plan.json.
import json { Json }
import ./b_life { Target }
import ./cycles { Profile }
import ./headings { temperature_column, time_column }
import ./limit { RisePercent }
import ./readings { Ohms }
import ./sample { Intermittent, RunLength }

pub type Name = Text
  where not it.is_empty() and it == it.trim(), "can't be blank, or begin or end with a space"

// A reading is bad above `max_ohms`, or more than `max_rise_percent` above its sample's baseline.
pub data Design {
  name: Name,
  max_ohms: Ohms,
  max_rise_percent: RisePercent? = none,
  samples: List<Name>,
} where samples.size > 0, "needs at least one sample"

pub data Plan {
  name: Name,
  cycle: Profile,
  bad_readings_to_fail: RunLength,
  intermittent: Intermittent? = none,
  b_life: Target? = none,
  designs: List<Design>,
} where designs.size > 0, "needs at least one design"

pub Design is Json { null_is_none = false }
pub Plan is Json { null_is_none = false }

pub data RepeatedName { name: Text }

pub RepeatedName is Shown {
  fn text(self) -> LogLine { "the name {@name} is used twice" }
}

// An unknown field is refused, so that a misspelled setting can't go unnoticed.
pub fn parse(bytes: [u8]) -> Plan {
  claim if succeeds { are_distinct(result.listed_samples()) }

  plan = json.decode_strict<Plan>(bytes)
  check_distinct(plan.designs.map(design => design.name))

  // Each sample has a column of its own in the log.
  check_distinct(plan.sample_names() + [time_column, temperature_column])
  plan
}

// The samples of every design, in the plan's order.
pub fn Plan.sample_names(self) -> List<Name> {
  claim result == @listed_samples()

  @designs.flat_map(design => design.samples)
}

pub spec fn Plan.listed_samples(self) -> [Name] { @designs.flat_map(design => design.samples) }

pub spec fn are_distinct(names: [Name]) -> Bool {
  every later in 0..names.size {
    every earlier in 0..later { names[earlier] != names[later] }
  }
}

pub proof fn has_one_design(designs: [Design], earlier: Int, later: Int, name: Name) {
  require are_distinct(designs.flat_map(design => design.samples))
  require 0 <= earlier < later < designs.size

  claim not (designs[earlier].samples.has(name) and designs[later].samples.has(name))

  spec before = designs[..later].flat_map(design => design.samples)
  spec after = designs[later..].flat_map(design => design.samples)
  prove designs.flat_map(design => design.samples) == before + after
}

fn check_distinct(names: [Name]) {
  claim if succeeds { are_distinct(names) }

  var seen = Set<Text>()
  for at, name in names {
    invariant every earlier in 0..at { seen.has(names[earlier]) }

    if seen.has(name) { fail RepeatedName { name } }
    seen.add(name)
  }
}
