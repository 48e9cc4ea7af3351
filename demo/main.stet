// A program that uses the package. It writes a song from one riff, and then revises it.
import arrangement { Arrangement, Change }

fn show(label: Str, song: Arrangement<Text>, changes: [Change] = []) {
  notes = song.flatten().join(" ")
  Console.print("{label.pad_end(9)}{notes}  (patterns: {song.pattern_count()})")
  for change in changes {
    Console.print("  redraw {change.after.start}..{change.after.end}")
  }
}

fn main() {
  var song = Arrangement<Text>.new()
  riff = song.define([:item("C"), :item("E"), :item("G")])
  verse = song.define([:whole(riff), :trimmed(riff, 0, 2)])
  song.append([:whole(verse), :item("|"), :whole(verse)])
  show("written", song)

  // The E belongs to the riff, so the whole song turns minor.
  minor = song.set(1, "Eb", :shared)
  show("minor", song, minor)

  // Only the last verse ends on a high note, so it and its last riff are copied.
  ending = song.insert_after(10, [:item("C'")], :local)
  show("ending", song, ending)

  // Without that note, the copies are the same as their originals again.
  undone = song.remove(11, :local)
  song.merge_identical()
  show("merged", song, undone)

  // The first verse's ending becomes a hook, which is then played after the bar line too.
  hook = song.make_pattern(2, 5)
  reused = song.replace_passage(6, 6, [:whole(hook)], :local)
  show("hook", song, reused)

  // Both verses have that hook, so a shared replacement in it shows three times.
  varied = song.replace_passage(3, 5, [:item("F")], :shared)
  show("varied", song, varied)

  // The bar line moves to the end.
  moved = song.move_passage(4, 5, song.size())
  show("moved", song, moved)

  // Another hook is tried in all three places. The first is still there to go back to.
  answer = song.define([:item("Bb"), :item("Ab")])
  swapped = song.swap(hook, answer)
  show("swapped", song, swapped)

  // Once everything is cut, nothing uses the verse, the hooks or the riff.
  song.replace_passage(0, song.size(), [], :local)
  song.append([:item("rest")])
  song.discard_unused()
  show("cut", song)
}
