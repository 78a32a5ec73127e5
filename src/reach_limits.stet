// Works out which loads the `--reach-for NAME=N` options give a limit of their own.
import ./memory_map { line_count }
import ./program { Site }
import ./throttle { Reach }

pub data Refusal { name: Text, problem: Text }

// Returns each NAME's N.
pub fn parse(options: [Text]) -> Map<Text, Reach> {
  var limits = Map<Text, Reach>()
  for option in options {
    (name, number) = option.cut('=')
    limit = parse_limit(number)
      else fail Refusal { name, problem: "needs =N after it, with N from 0 to {line_count}" }

    if limits.has(name) { fail Refusal { name, problem: "is given twice" } }
    limits[name] = limit
  }

  limits
}

fn parse_limit(number: Str?) -> Reach? { Reach.of(try (try number).to_int()) }

spec fn is_load_named(site: Site, name: Text) -> Bool {
  site.is_load and (site.place == name or site.routine == name)
}

// Turns limits by name into limits by site.
pub fn resolve(by_name: Map<Text, Reach>, sites: [Site]) -> Map<Size, Reach> {
  // A load's own name wins over its routine's, and no other site gets a limit.
  claim if succeeds {
    every number, site in sites {
      result.get(number)
        == if not site.is_load {
          none
        } else if by_name.has(site.place) {
          by_name.get(site.place)
        } else {
          by_name.get(site.routine)
        }
    }
  }

  // It refuses just when some name matches no load.
  claim succeeds == every name, _ in by_name { sites.any(site => is_load_named(site, name)) }

  var by_site = Map<Size, Reach>(), matched = Set<Text>()
  for number, site in sites {
    invariant every name in matched { sites.any(load => is_load_named(load, name)) }
    invariant every name, _ in by_name {
      matched.has(name) or every earlier in sites[..number] { not is_load_named(earlier, name) }
    }

    if not site.is_load { continue }
    by_site[number] = by_name.get(site.place) else by_name.get(site.routine) else continue
    matched.add(site.place)
    matched.add(site.routine)
  }

  for name, _ in by_name {
    if not matched.has(name) { fail Refusal { name, problem: "matches no load" } }
  }

  by_site
}
