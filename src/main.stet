// The hansard command. It exits with 1 if it refuses an archive, with 2 for a wrong command line or
// a file that can't be read or written, with 3 if it salvaged blocks from a damaged archive, and
// with 4 if an archive doesn't have the day that was asked for.
import cli
import cores
import io
import settings
import system { Disk, Fs }
import unix { FileInfo }
import ./archive { Refusal }
import ./block { Checking }
import ./container { BlockSize }
import ./damage_report { Report }
import ./dates { Date }
import ./input { Input }
import ./new_files { NewFiles }
import ./one_day { NoSitting }
import ./output { Output, Target }
import ./salvage { Marking }
import ./savings
import ./signals { Interrupted }
import ./sink { Nowhere }
import ./transcript { Transcript }

// Makes up parliamentary transcripts, and packs those or any other file.
// With no FILE it reads standard input, and with no --out it writes standard output.
data Hansard {
  threads: Threads?,  // use at most N threads (default: one for each CPU)
  command: Command,
}

type Command =
  | generate(Generating)                       // make up a century of debates
  | pack(file: cli.FileOrDash?, Packing)       // compress a file
  | unpack(file: cli.FileOrDash?, Unpacking)   // restore the file that an archive holds
  | salvage(file: cli.FileOrDash?, Salvaging)  // restore what a damaged archive still holds
  | check(file: cli.FileOrDash?, Verifying)    // unpack an archive without writing anything
  | report(file: cli.FileOrDash?, Reporting)   // compare the models with plain block sorting

data Generating {
  out: cli.FileOrDash?,    // where to write the transcript
  size: ByteCount = "1M",  // about how many bytes to write
  seed: Int = 1,           // each seed gives another parliament
  width: Width?,           // the column width (default: a new one every 25 years)
}

data Packing {
  out: cli.FileOrDash?,    // where to write the archive
  block_size: ByteCount?,  // bytes in each block, up to 16M (default: 4M)
  no_check: Bool,          // save time by not unpacking each block to check it
}

data Unpacking {
  out: cli.FileOrDash?,  // where to write the file
  day: Text?,            // write just the debates of one day, such as "7 May 1926"
}

data Salvaging {
  out: cli.FileOrDash?,  // where to write what's intact
  mark: Bool,            // write a line at each place where text may be missing
}

data Verifying {
  all: Bool,  // go on past any damage, and list what's intact and what isn't
}

data Reporting {
  block_size: ByteCount?,  // bytes in each block, up to 16M (default: 4M)
}

Hansard is cli.Cli { threads as "-j --threads N", command as "COMMAND" }

Generating is cli.Cli {
  out as "-o --out FILE", size as "-s --size SIZE", width as "-w --width N"
}

Packing is cli.Cli { out as "-o --out FILE", block_size as "-b --block-size SIZE" }
Unpacking is cli.Cli { out as "-o --out FILE", day as "--day DATE" }
Salvaging is cli.Cli { out as "-o --out FILE" }
Verifying is cli.Cli
Reporting is cli.Cli { block_size as "-b --block-size SIZE" }

type Threads = Int where it >= 1
type Width = Int where 1 <= it <= 1000

// A size such as 900, 64K or 4M, in powers of 1,024.
type ByteCount = Text

type Misuse { message: Text }
type NothingIntact {}

const default_block_size = 4 << 20

fn parse_size(text: ByteCount) -> Size? { Size.of(try settings.SizeBase.binary.parse_size(text)) }

fn parse_block_size(option: ByteCount?) -> BlockSize {
  text = option else return default_block_size
  if parse_size(text) is some(size) and BlockSize.of(size) is some(block_size) { return block_size }
  fail Misuse { message: "--block-size has to be a size from 1 to 16M" }
}

// Either may be a standard stream that's redirected to the other.
fn overwrites_input(file: Path?, out: Path) -> Bool {
  source = io.stat(file else "/dev/stdin") else return false
  target = io.stat(out) else return false

  // What's written to a terminal or a socket doesn't replace what's read from it.
  source.is_same_file(target) and source.kind is not :char_device | :socket
}

fn refuse_same_file(file: Path?, out: Path?) {
  if overwrites_input(file, out else "/dev/stdout") {
    fail Misuse { message: "the output would overwrite the input" }
  }
}

fn generate(options: Generating) {
  size = parse_size(options.size)
    else fail Misuse { message: "--size has to be a size, such as 100M" }
  var transcript = Transcript.new(size, options.seed, options.width)
  Target.at(options.out?.path()).write((take to) => {
    while transcript.next_sitting() is some(sitting) {
      to.add(sitting)

      // Nothing else in this loop waits, so it wouldn't notice a signal.
      signals.stop_if_signaled()
    }

    to
  })
}

type Conversion =
  | pack(BlockSize, Checking)
  | unpack
  | unpack_day(Date)
  | salvage(Marking, stderr: Target)

// Salvaging a damaged archive sets `exit_code` and succeeds, so that the output is saved.
fn Conversion.run(self, input: Input, take to: Output, edit exit_code: u8) -> Output {
  match self {
    :pack(block_size, checking) => archive.pack(input, block_size, checking, to)
    :unpack => archive.unpack(input.reader(), to)
    :unpack_day(date) => one_day.unpack(input.reader(), date, to)
    :salvage(marking, stderr) => {
      report_to = Report.on_standard_error(stderr, to)
      (written, condition) = salvage.run(input.reader(), marking, to, report_to)
      if condition == :ruined { fail NothingIntact {} }
      if condition == :damaged { exit_code = 3 }
      written
    }
  }
}

fn convert(file: Path?, out: Path?, conversion: Conversion) -> u8 {
  refuse_same_file(file, out)
  target = Target.at(out)
  var exit_code: u8 = 0
  if target is :file(_) {
    input = Input.open(file)
    with Disk, Fs, FileInfo = NewFiles { are_private: input.is_private() } {
      target.write((take to) => conversion.run(input, to, edit exit_code))
    }
  } else {
    // The input is opened last, since it may change while a named pipe waits for its reader.
    target.write((take to) => conversion.run(Input.open(file), to, edit exit_code))
  }

  exit_code
}

fn pack(file: Path?, options: Packing) -> u8 {
  // Every block is checked, unless the user says not to.
  claim before block.pack(_, _, checking) { checking == :checked or options.no_check }

  (out, block_size) = (options.out?.path(), parse_block_size(options.block_size))
  checking: Checking = if options.no_check { :unchecked } else { :checked }
  convert(file, out, :pack(block_size, checking))
}

fn unpack(file: Path?, options: Unpacking) -> u8 {
  out = options.out?.path()
  text = options.day else return convert(file, out, :unpack)
  date = Date.parse(text) else fail Misuse { message: "--day has to be a date, such as 7 May 1926" }
  convert(file, out, :unpack_day(date))
}

fn salvage_archive(file: Path?, options: Salvaging) -> u8 {
  // The report is an output too. There's no message, since that would also land in the archive.
  if overwrites_input(file, "/dev/stderr") { return 2 }

  marking: Marking = if options.mark { :marked } else { :unmarked }
  convert(file, options.out?.path(), :salvage(marking, Target.at("/dev/stderr")))
}

fn check(file: Path?) {
  refuse_same_file(file, none)
  _ = archive.unpack(io.reader_or_stdin(file), Nowhere {})
  io.write_stdout("ok\n")
}

fn check_all(file: Path?) -> u8 {
  refuse_same_file(file, none)
  (_, condition) =
    salvage.run(io.reader_or_stdin(file), :unmarked, Nowhere {}, Report.on_standard_output())
  if condition != :sound { return 1 }
  io.write_stdout("ok\n")
  0
}

fn report(file: Path?, block_size: BlockSize) {
  refuse_same_file(file, none)
  io.write_stdout(savings.measure(Input.open(file), block_size).table())
}

fn run(command: Command) -> u8 {
  match command {
    :generate(options) => generate(options)
    :pack(file, options) => return pack(file?.path(), options)
    :unpack(file, options) => return unpack(file?.path(), options)
    :salvage(file, options) => return salvage_archive(file?.path(), options)
    :check(file, options) if options.all => return check_all(file?.path())
    :check(file, _) => check(file?.path())
    :report(file, options) => report(file?.path(), parse_block_size(options.block_size))
  }

  0
}

fn reads_standard_error(command: Command) -> Bool {
  match command {
    :generate(_) => false
    :pack(file, _) | :unpack(file, _) | :salvage(file, _) | :check(file, _) | :report(file, _) => {
      // An input that can't be looked at can't be read either, and the run will say so.
      overwrites_input(file?.path(), "/dev/stderr") catch _ { false }
    }
  }
}

fn run_and_report(command: Command) -> u8 {
  // No message goes to a standard error that was found to be the input, which it would spoil.
  claim before io.report(_, _) { reads_standard_error returned false }

  // The only other way there is for the report of `salvage`, which looks for itself.
  claim never uses Log except [io.report, Report.add]

  is_silent = reads_standard_error(command)
  run(command) catch e {
    (exit_code, message): (u8, Text) = match e {
      Refusal(refusal) => (1, "{refusal.damage.message} (at byte {refusal.offset})")
      NothingIntact(_) => return 1  // The report has said so.
      NoSitting(_) => (4, "the archive has no sitting on that day")
      Misuse(misuse) => (2, misuse.message)
      // The reader has gone, as with `| head`, so end as quietly as SIGPIPE would.
      io.Error { reason: :closed, .. } => return 141
      // A signal stopped the work, and the program will end by that signal.
      Interrupted(_) | io.Error { reason: :canceled, .. } => return 2
      io.Error(error) => (2, "{error}")
    }

    if is_silent { return exit_code }
    io.report(exit_code, "hansard: {system.unquoted_line(message)}")
  }
}

fn main() -> u8 {
  hansard = cli.read<Hansard>("hansard") catch e { return cli.report(e) }
  if hansard.threads is some(threads) { cores.at_most(threads) }
  run_and_report(hansard.command)
}
