// Sets the logging levels of an app, and prints which loggers each edit affects.

import inherited { PathMap, Report, TreePath }

type Level = debug | info | warn | error

fn describe(level: Level?) -> Str { level?.name else "no level" }

fn print_report(title: Str, report: Report<Level>) {
  Console.print(title)
  if report.is_empty() { Console.print("  nothing changed") }
  for subtree in report.subtrees {
    exceptions = subtree.exceptions.map(path => "{path}").join(", ")
    region = if exceptions == "" { "{subtree.root}" } else { "{subtree.root} except {exceptions}" }
    Console.print("  {region}: {describe(subtree.before)} -> {describe(subtree.after)}")
  }
}

fn print_level(levels: PathMap<Level>, logger: Str) {
  match levels.lookup(TreePath.parse(logger, separator: '.')) {
    some(found) => Console.print("{logger}: {describe(found.setting.given())}, from {found.path}")
    none => Console.print("{logger}: nothing is set")
  }
}

fn main() {
  var levels = PathMap<Level>.new()
  print_report("Set /app/db to debug", levels.set("/app/db", :debug))
  print_report("Block /vendor", levels.block("/vendor"))
  print_report("Set / to warn", levels.set("/", :warn))
  print_level(levels, "app.db.pool")
  print_level(levels, "vendor.zip")

  print_report("Pin /app to error", levels.pin("/app", :error))
  print_level(levels, "app.db.pool")
  print_report("Replace the pin with warn", levels.set("/app", :warn))

  for entry in levels.tidy() { Console.print("Tidied away {entry.path}") }

  var config = PathMap<Level>.new()
  config.apply([:set("/", :warn), :set("/app/db", :info), :block("/vendor")])
  print_report("Reload the config", levels.apply(levels.differences(config)))
  print_report("Rename /app to /shop", levels.apply([:move("/app", "/shop")]))
  _ = levels.apply([:move("/vendor", "/shop")]) catch refusal {
    Console.print("Refused: {refusal}")
  }
}
