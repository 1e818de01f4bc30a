import system { FakeEnv, FakeLog, FakeStdout }

test "the demo explains its sample words" {
  var stdout = FakeStdout.new()
  code = with Console = edit stdout, Log = FakeLog.new(), Env = FakeEnv.new() { main() }
  expect code == 0
  expect stdout.out.utf8_lossy().lines() == [
    "unhappiest = happy + superlative + un",
    "  happy: happy, happiness, happier, happiest, unhappy, unhappiness, unhappier, unhappiest",
    "leaves = leaf + plural",
    "leaves = leave + third_person",
    "  leaf: leaf, leaves, leaf's, leaves'",
    "  leave: leave, leaves, leaving, left",
    "undid = do + past + un",
    "  do: do, doable, does, doing, did, done, undo, undoable, undoes, undoing, undid, undone, "
      + "redo, redoable, redoes, redoing, redid, redone",
    "stopped = stop + past_participle",
    "stopped = stop + past",
    "  stop: stop, stoppable, stops, stopping, stopped, unstoppable",
    "wives = wife + plural",
    "  wife: wife, wifehood, wives, wifehoods, wife's, wifehood's, wives', wifehoods'",
    "childs isn't a form of any listed word",
  ]
}

test "every English form analyzes back, and every analysis regenerates its word" {
  english = Dictionary.parse(rules, word_list)
  for line in word_list.lines() {
    forms = english.generate(line.cut(':').0.cut(' ').0)
    expect not forms.is_empty()
    for form in forms {
      analyses = english.analyze(form.word)
      expect analyses.has(form)
      expect analyses.all(
        one => one.word == form.word and english.inflect(one.base, one.affixes).has(one)
      )
    }
  }
}
