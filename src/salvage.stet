// Writes what a damaged archive still holds, and reports on it, with a block on each thread.
//
// What the search finds depends only on the archive's bytes, and blocks are written in the order
// that it found them. So nothing depends on the threads.
import cores
import io
import ./damage_report { Report }
import ./ledger { Condition, Entry, Ledger }
import ./search { BlockSearch, Intact }
import ./sink { Sink }

const mark = "\n[text may be missing here]\n"

pub type Marking = marked | unmarked

type Scribe<S: Sink> { ledger: Ledger, marking: Marking, text: S, report: Report }

fn Scribe.write_block(edit self, intact: Intact) {
  @write_entries(@ledger.add(intact))
  @text.add(intact.contents)
}

fn Scribe.write_entries(edit self, entries: [Entry]) {
  for entry in entries {
    @report.add(entry.line())
    if entry is :damaged(_) and @marking == :marked and @ledger.condition() != :ruined {
      @text.add(mark)
    }
  }
}

pub fn run<S: Sink + Owned>(
  take input: io.Reader,
  marking: Marking,
  take text: S,
  take report: Report,
) -> (S, Condition) {
  searching = BlockSearch.new(input)
  accounts = Ledger.new(searching.start)
  var (scribe, searched) = cores.fold_stream(
    searching,
    BlockSearch.next,
    :in_order,
    Scribe { ledger: accounts, marking, text, report },
    (take candidate) => candidate.unpack(),
    (edit so_far, take found) => {
      if found is some(intact) { so_far.write_block(intact) }
    },
  )

  scribe.write_entries(scribe.ledger.finish(searched.position()))
  scribe.report.finish()
  (take scribe.text, scribe.ledger.condition())
}
