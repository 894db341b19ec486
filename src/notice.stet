// Tells the user that a lookup will be slow.
import io
import ./words { Progress }

// This many forms take a few seconds, which needs no notice.
const max_quiet_forms = 10_000_000

// A run may go through the forms several times, but it only says so once.
pub type Notice { is_given: Bool }

pub fn Notice.new() -> Notice { Notice { is_given: false } }

pub Notice is Progress {
  fn making_every_form(edit self, form_count: Int) {
    if @is_given or form_count <= max_quiet_forms { return }
    @is_given = true
    io.print_error(
      "lexicon: this will be slow, as all {form_count.with_commas()} forms have to be made first; "
        + "see \"Slow lookups\" in README.md"
    )
  }
}
