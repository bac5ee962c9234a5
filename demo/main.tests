import system { FakeDisk, FakeStdout }

with Fs, Disk, FileInfo, FileControl = FakeDisk.new()

test "the demo reads, hides, writes, lists and reverses" {
  var stdout = FakeStdout.new()
  with Console = edit stdout { play(Folders { top: "stores" }) }
  expect stdout.out.utf8_lossy().lines() == [
    "/skin/hero.txt is mod:v2/art/hero.txt, a wizard",
    "/skin/tree.txt is base:art/tree.txt, an oak",
    "/skin/spider.txt isn't there",
    "refused: /game/../secret has a .. that isn't allowed to step out of its folder",
    "/game/art/tree.txt is player:art/tree.txt, a palm",
    "/skin has hero.txt, tree.txt",
    "the mod's hero is at /game/art/hero.txt and /skin/hero.txt",
  ]
}
