// Works out which loads the `--reach-for NAME=N` options give a limit of their own.
import ./memory_map { line_count }
import ./program { SiteName }
import ./throttle { Reach }

pub data Refusal { name: Text, problem: Text }

// Returns each NAME's N.
pub fn parse(options: [Text]) -> Map<Text, Reach> {
  var limits = Map<Text, Reach>()
  for option in options {
    (name, number) = option.cut('=')
    limit = parse_limit(number)
      else fail Refusal { name, problem: "needs =N after it, with N from 0 to {line_count}" }

    if limits.has(name) { fail Refusal { name, problem: "is given twice" } }
    limits[name] = limit
  }

  limits
}

fn parse_limit(number: Str?) -> Reach? { Reach.of(try (try number).to_int()) }

// Turns limits by name into limits by site.
pub fn resolve(by_name: Map<Text, Reach>, sites: [SiteName]) -> Map<Size, Reach> {
  var by_site = Map<Size, Reach>(), matched = Set<Text>()
  for number, site in sites {
    if not site.is_load { continue }
    by_site[number] = by_name.get(site.place) else by_name.get(site.routine) else continue
    matched.add(site.place)
    matched.add(site.routine)
  }

  for name, _ in by_name {
    if not matched.has(name) { fail Refusal { name, problem: "matches no load" } }
  }

  by_site
}
