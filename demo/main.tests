import system { FakeLog, FakeStdout }

test "the demo prints what each edit changed" {
  var stdout = FakeStdout.new()
  code = with Console = edit stdout, Log = FakeLog.new() { main() }
  expect code == 0
  expect stdout.out.utf8_lossy() == """
    Set /app/db to debug
      /app/db: no level -> debug
    Block /vendor
      nothing changed
    Set / to warn
      / except /app/db, /vendor: no level -> warn
    app.db.pool: debug, from /app/db
    vendor.zip: no level, from /vendor
    Pin /app to error
      /app except /app/db: warn -> error
      /app/db: debug -> error
    app.db.pool: error, from /app
    Replace the pin with warn
      /app except /app/db: error -> warn
      /app/db: error -> debug
    Tidied away /app
    Reload the config
      /app/db: debug -> info
    Rename /app to /shop
      /app/db: info -> warn
      /shop/db: warn -> info
    Refused: the step at index 0 can't move /vendor to /shop: there's a setting on the destination or beneath it

    """
}
