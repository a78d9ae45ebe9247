// Records of any size, which are made up from a seed.
import random
import ./calendar { date_of, day_of }
import ./files { Kind, Source }
import ./small { files_of }

pub data Shape { lines: Int, patches: Int, fixes: Int, modules: Int, sites: Int, customers: Int }

// The most records for which README.md promises that a click takes under a second.
pub const large = Shape {
  lines: 6,
  patches: 10,
  fixes: 300,
  modules: 20,
  sites: 1000,
  customers: 600,
}

const days = 3 * 365

data Out { line: Text, version: Text, day: Int }

fn date(day: Int) -> Text { "{date_of(day_of("2024-03-01") + day)}" }

// The releases fall on any days of three years, so some are close, and lines launch in any order.
pub fn made_up(shape: Shape, seed: u64 = 1) -> List<Source> {
  var rng = random.new(seed), releases = List<Out>()
  lines = List.filled_by(shape.lines, i => "2.{i + 8}")
  for line in lines {
    for patch, day in List.filled_by(shape.patches, _ => rng.below(days)).sorted() {
      releases.push(Out { line, version: "{line}.{patch}", day })
    }
  }

  var fixes = Text(Kind.fixes.headings)
  for id in 1..=shape.fixes {
    faulty = lines.filter(line => line == lines[id % lines.size] or rng.below(5) > 0)
    repairs = faulty.filter(_ => rng.below(8) > 0).map(line => "{line}.{rng.below(shape.patches)}")
    severity = ["critical", "high", "medium", "low"][rng.below(4)]
    module = "Module {(id % shape.modules).zero_pad(2)}"
    fixes.add("\n{id},{severity},{module},Bug {id},{faulty.join(" ")},{repairs.join(" ")}")
  }

  var sites = Text(Kind.installations.headings)
  first = releases.map(it => it.day).min() else panic("there's a release")
  for site in 0..shape.sites {
    picked = Set.of(List.filled_by(1 + rng.below(6), _ => rng.below(shape.modules))).keys()
    modules = picked.map(it => "Module {it.zero_pad(2)}").join(";")
    var dates = Set<Int>()
    while dates.size < 5 { _ = dates.add(first + rng.below(days + 5 - first)) }

    for day in dates {
      out = releases.filter(it => it.day <= day).map(it => it.version)
      running = rng.below(out.size)
      planned = out.get(running + 1 + rng.below(out.size - running)) else ""
      name = "Customer {site % shape.customers},Site {site}"
      sites.add("\n{name},{modules},{date(day)},{out[running]},{planned}")
    }
  }

  rows = releases.map(it => "\n{it.version},{date(it.day)}").join("")
  files_of("{Kind.releases.headings}{rows}", fixes, sites)
}
