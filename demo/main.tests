import system { FakeLog, FakeStdout }

test "the address book needs a backfill, and can't go back once v3 starts" {
  var stdout = FakeStdout.new()
  code = with Console = edit stdout, Log = FakeLog.new() { main() }
  expect code == 0
  expect stdout.out.utf8_lossy().trim_end() == """
    written by  with v1  with v2  with v3  safe together with
    v1          ok       ok       REFUSED  v2
    v2          ok       ok       ok       v1, v3
    v3          REFUSED  ok       ok       v2

    Upgrade route:
      1. run v1 beside v2
      2. backfill every record with v2
      3. run v2 beside v3

    Rolling back to v1 becomes unsafe once you run v2 beside v3.

    v3 can't read the record: "email": is needed
      1. v1 writes name = "Ann", email = "ann@example.com"
      2. v3 reads it  <- here

    v1 misreads email: expected "ann@example.com", found ""
      1. v3 writes name = "Ann", email = "ann@example.com", phone = "555-0100"
      2. v1 reads it  <- here

    v3 loses email: expected "ann@example.com", found ""
      1. v1 writes name = "Ann", email = "ann@example.com"
      2. v2 rewrites it in a backfill
      3. v3 sets name to "Ann"  <- here
      4. v1 reads it

    With the script, rolling back is unsafe once you migrate every record with addresses, beside v2.

    addresses loses email: expected "ann@example.com", found ""
      1. v1 writes name = "Ann", email = "ann@example.com"
      2. addresses migrates it  <- here
      3. v1 reads it
    """
}
