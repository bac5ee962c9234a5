import system { FakeDisk, FakeStdout }
import ./stores { empty_folders }

with Fs, Disk, FileInfo, FileControl = FakeDisk.new()

test "the demo reads, hides, writes, lists, reverses, renames and removes" {
  var stdout = FakeStdout.new()
  with Console = edit stdout { play(empty_folders()) }
  expect stdout.out.utf8_lossy().lines() == [
    "/skin/hero.txt is mod:v2/art/hero.txt, a wizard",
    "/skin/tree.txt is base:art/tree.txt, an oak",
    "/skin/spider.txt isn't there",
    "refused: /game/../secret has a .. that isn't allowed to step out of its folder",
    "/game/art/tree.txt is player:art/tree.txt, a palm",
    "/game/mod.ini is mod:v2/mod.ini, version 2",
    "/skin has hero.txt, tree.txt",
    "the mod's hero is at /game/art/hero.txt and /skin/hero.txt",
    "/game/old/art/hero.txt is player:old/art/hero.txt, a wizard",
    "/game/old/art/tree.txt is player:old/art/tree.txt, a palm",
    "/game/old/art/spider.txt isn't there",
    "/game/old/art/tree.txt isn't there",
    "the player's layer hides art",
    "/skin/hero.txt isn't there",
  ]
}
