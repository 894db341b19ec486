// Sends a lexicon's lines to a file or to standard output.
import file_changes
import io
import ./lexicon { Lexicon, Limits, Stretch }
import ./maker { Maker }
import ./selection { Selection }

// Writes the words, as `io.save_or_print` would. The lexicon is only made once the output is open,
// so that a bad path is reported before any long build, and not after it.
pub fn save(edit maker: Maker, limits: Limits, selected: Selection, out: Path?) {
  path = out else {
    words = Lexicon.new(edit maker, limits, selected)
    return print(words, words.stretches([[]]))
  }

  // Only a Writer can write while other cores work. It's only tried on a plain file, since a named
  // pipe's reader would see the end when the attempt closed it, and a link may lead to a stream.
  var has_begun = false
  {
    if io.stat_no_follow(path) is none | some(io.Stat { kind: :file, .. }) {
      return file_changes.save_by_writer(path, (edit writer) => {
        has_begun = true
        words = Lexicon.new(edit maker, limits, selected)
        words.write(words.stretches([[]]), text => writer.add(text))
      })
    }
  } catch e {
    if has_begun { fail e }
  }

  // This takes links, pipes and devices, and reports what's wrong with any other path.
  io.save_or_print(path, add => {
    words = Lexicon.new(edit maker, limits, selected)
    words.write_in_turns(words.stretches([[]]), add)
  })
}

pub fn print(words: Lexicon, take stretches: List<Stretch>) {
  words.write(stretches, text => io.with_stdout(add => add(text)))
}
