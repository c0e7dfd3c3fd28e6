import system { FakeLog, FakeStdout }

test "the demo finds three themes, flags the leftovers, and matches a note with no shared word" {
  var stdout = FakeStdout.new()
  code = with Console = edit stdout, Log = FakeLog.new() { main() }
  expect code == 0
  expect stdout.out.utf8_lossy().trim_end() == """
    Topic 0: match striker keeper penalty goal
    Topic 1: bake bread flour dough butter
    Topic 2: missed lost dentist tuesday renew (incoherent)
    Topic 3: telescope planet orbit moon star
    "referee burns oven" is 49% 50% 0% 0%. Its closest notes are:
      0.10 the striker and the keeper bake bread for the match
      0.54 knead the flour and yeast to a dough
    """
}
