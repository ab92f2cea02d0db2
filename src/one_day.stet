// Writes one day's text from an archive.
//
// The blocks after the day are unpacked too, so that a damaged archive is still refused.
import io
import ./archive
import ./dates { Date }
import ./excerpt { Clipping, Excerpt }
import ./output { Output }
import ./signals
import ./sink { Sink }

// A held line may have any number of spaces, so it's written this many bytes at a time.
const chunk_size = 1 << 20

pub type NoSitting {}

type DayWriter { excerpt: Excerpt, output: Output }

DayWriter is Sink {
  fn add(edit self, contents: [u8]) {
    // Most blocks write nothing, and one read can hold gigabytes of them, so no other wait may come
    // along to notice a signal.
    signals.stop_if_signaled()
    write(@excerpt.add(contents), edit @output)
  }
}

fn write(take clipping: Clipping, edit output: Output) {
  while not clipping.held.is_empty() { output.add(clipping.held.take_bytes(chunk_size)) }
  if not clipping.text.is_empty() { output.add(clipping.text) }
}

pub fn unpack(take input: io.Reader, date: Date, take output: Output) -> Output {
  // It only succeeds, or says that there was no sitting, if the whole archive was accepted.
  claim if succeeds or fails NoSitting(_) { archive.unpack returned _ }

  var writer = archive.unpack(input, DayWriter { excerpt: Excerpt.new(date), output })
  write(writer.excerpt.finish() else fail NoSitting {}, edit writer.output)
  take writer.output
}
