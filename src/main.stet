// The hansard command. Each command succeeds or fails, and `run_and_report` chooses the exit code.
import cli
import cores
import io
import settings
import system { Disk, Fs }
import unix { FileInfo }
import ./archive { Refusal }
import ./block { Checking }
import ./container { BlockSize }
import ./damage_report { Report }
import ./dates { Date }
import ./input { Input }
import ./ledger { Condition }
import ./new_files { NewFiles }
import ./one_day { NoSitting }
import ./output { Output, Target }
import ./salvage { Marking }
import ./savings
import ./signals { Interrupted }
import ./sink { Nowhere }
import ./transcript { Transcript }

// Makes up parliamentary transcripts, and packs those or any other file.
// With no FILE it reads standard input, and with no --out it writes standard output.
data Hansard {
  threads: Threads?,  // use at most N threads (default: one for each CPU)
  command: Command,
}

type Command =
  | generate(Generating)                       // make up a century of debates
  | pack(file: cli.FileOrDash?, Packing)       // compress a file
  | unpack(file: cli.FileOrDash?, Unpacking)   // restore the file that an archive holds
  | salvage(file: cli.FileOrDash?, Salvaging)  // restore what a damaged archive still holds
  | check(file: cli.FileOrDash?, Verifying)    // unpack an archive without writing anything
  | report(file: cli.FileOrDash?, Reporting)   // compare the models with plain block sorting

data Generating {
  out: cli.FileOrDash?,    // where to write the transcript
  size: ByteCount = "1M",  // about how many bytes to write
  seed: Int = 1,           // each seed gives another parliament
  width: Width?,           // the column width (default: a new one every 25 years)
}

data Packing {
  out: cli.FileOrDash?,    // where to write the archive
  block_size: ByteCount?,  // bytes in each block, up to 16M (default: 4M)
  no_check: Bool,          // save time by not unpacking each block to check it
}

data Unpacking {
  out: cli.FileOrDash?,  // where to write the file
  day: Text?,            // write just the debates of one day, such as "7 May 1926"
}

data Salvaging {
  out: cli.FileOrDash?,  // where to write what's intact
  mark: Bool,            // write a line at each place where text may be missing
}

data Verifying {
  all: Bool,  // go on past any damage, and list what's intact and what isn't
}

data Reporting {
  block_size: ByteCount?,  // bytes in each block, up to 16M (default: 4M)
}

Hansard is cli.Cli { threads as "-j --threads N", command as "COMMAND" }

Generating is cli.Cli {
  out as "-o --out FILE", size as "-s --size SIZE", width as "-w --width N"
}

Packing is cli.Cli { out as "-o --out FILE", block_size as "-b --block-size SIZE" }
Unpacking is cli.Cli { out as "-o --out FILE", day as "--day DATE" }
Salvaging is cli.Cli { out as "-o --out FILE" }
Verifying is cli.Cli
Reporting is cli.Cli { block_size as "-b --block-size SIZE" }

type Threads = Int where it >= 1
type Width = Int where 1 <= it <= 1000

// A size such as 900, 64K or 4M, in powers of 1,024.
type ByteCount = Text

table ExitCode | number: u8 {
  success      | 0
  refused      | 1    // The archive isn't sound, and nothing was salvaged.
  trouble      | 2    // The command line is wrong, or a file can't be read or written.
  salvaged     | 3    // The archive isn't sound, but its intact blocks were written.
  no_sitting   | 4    // The archive doesn't have the day that was asked for.
  closed_pipe  | 141  // The output's reader has gone, as with `| head`. SIGPIPE gives the same.
}

type Misuse { message: Text }

// These end a run whose report has already listed the damage.
type Unsound {}
type Salvaged {}

const default_block_size = 4 << 20

fn parse_size(text: ByteCount) -> Size? { Size.of(try settings.SizeBase.binary.parse_size(text)) }

fn parse_block_size(option: ByteCount?) -> BlockSize {
  text = option else return default_block_size
  if parse_size(text) is some(size) and BlockSize.of(size) is some(block_size) { return block_size }
  fail Misuse { message: "--block-size has to be a size from 1 to 16M" }
}

// No command writes to the file that it reads. `convert` refuses an output that would, and
// `run_and_report` sees to standard error. Either file may be a redirected standard stream.
fn overwrites_input(file: Path?, out: Path) -> Bool {
  source = io.stat(file else "/dev/stdin") else return false
  target = io.stat(out) else return false

  // What's written to a terminal or a socket doesn't replace what's read from it.
  source.is_same_file(target) and source.kind is not :char_device | :socket
}

fn reads_standard_error(command: Command) -> Bool {
  match command {
    :generate(_) => false
    :pack(file, _) | :unpack(file, _) | :salvage(file, _) | :check(file, _) | :report(file, _) => {
      // An input that can't be looked at can't be read either, and the run will say so.
      overwrites_input(file?.path(), "/dev/stderr") catch _ { false }
    }
  }
}

fn generate(options: Generating) {
  size = parse_size(options.size)
    else fail Misuse { message: "--size has to be a size, such as 100M" }
  var transcript = Transcript.new(size, options.seed, options.width)
  Target.at(options.out?.path()).write((take to) => {
    while transcript.next_sitting() is some(sitting) {
      to.add(sitting)

      // Nothing else in this loop waits, so it wouldn't notice a signal.
      signals.stop_if_signaled()
    }

    to
  })
}

// What a command makes of the file that it reads.
type Conversion =
  | pack(BlockSize, Checking)
  | unpack
  | unpack_day(Date)
  | salvage(Marking, stderr: Target)
  | check
  | check_all
  | report(BlockSize)

// `pack` checks its blocks as it was asked to. `report` packs blocks only to measure them.
spec fn Conversion.allows(self, checking: Checking) -> Bool {
  if self is :pack(_, asked) { checking == asked } else { true }
}

// Only salvaging succeeds on an archive that isn't sound.
fn Conversion.run(self, input: Input, take to: Output) -> (Output, Condition) {
  claim before block.pack(_, _, checking) { @allows(checking) }

  match self {
    :pack(block_size, checking) => to = archive.pack(input, block_size, checking, to)
    :unpack => to = archive.unpack(input.reader(), to)
    :unpack_day(date) => to = one_day.unpack(input.reader(), date, to)
    :salvage(marking, stderr) => {
      report_to = Report.on_standard_error(stderr, to)
      return salvage.run(input.reader(), marking, to, report_to)
    }
    :check => {
      _ = archive.unpack(input.reader(), Nowhere {})
      to.add("ok\n")
    }
    :check_all => {
      report_to = Report.on_standard_output()
      (_, condition) = salvage.run(input.reader(), :unmarked, Nowhere {}, report_to)
      if condition != :sound { fail Unsound {} }
      to.add("ok\n")
    }
    :report(block_size) => to.add(savings.measure(input, block_size).table())
  }

  (to, :sound)
}

// Every command that reads a file opens it here.
fn convert(file: Path?, out: Path?, conversion: Conversion) {
  claim before block.pack(_, _, checking) { conversion.allows(checking) }

  if overwrites_input(file, out else "/dev/stdout") {
    fail Misuse { message: "the output would overwrite the input" }
  }

  // A save has to know first whether the input is private. Otherwise the input is opened last,
  // since it may change while a named pipe waits for its reader.
  target = Target.at(out)
  opened: Input? = if target is :file(_) { Input.open(file) } else { none }
  var is_sound = true
  with Disk, Fs, FileInfo = NewFiles { are_private: opened?.is_private() else false } {
    target.write((take to) => {
      (written, condition) = conversion.run(opened else Input.open(file), to)
      if condition == :ruined { fail Unsound {} }
      is_sound = condition == :sound
      written
    })
  }

  // Failing any sooner would keep the intact blocks from being saved.
  if not is_sound { fail Salvaged {} }
}

fn pack(file: Path?, options: Packing) {
  // Every block is checked, unless the user says not to.
  claim before block.pack(_, _, checking) { checking == :checked or options.no_check }

  (out, block_size) = (options.out?.path(), parse_block_size(options.block_size))
  checking: Checking = if options.no_check { :unchecked } else { :checked }
  convert(file, out, :pack(block_size, checking))
}

fn unpack(file: Path?, options: Unpacking) {
  out = options.out?.path()
  text = options.day else return convert(file, out, :unpack)
  date = Date.parse(text) else fail Misuse { message: "--day has to be a date, such as 7 May 1926" }
  convert(file, out, :unpack_day(date))
}

fn salvage_archive(file: Path?, options: Salvaging) {
  marking: Marking = if options.mark { :marked } else { :unmarked }
  convert(file, options.out?.path(), :salvage(marking, Target.at("/dev/stderr")))
}

fn run(command: Command, can_use_stderr: Bool) {
  match command {
    :generate(options) => generate(options)
    :pack(file, options) => pack(file?.path(), options)
    :unpack(file, options) => unpack(file?.path(), options)
    :salvage(file, options) if can_use_stderr => salvage_archive(file?.path(), options)
    :salvage(_, _) => fail Misuse { message: "the report would overwrite the input" }
    :check(file, options) if options.all => convert(file?.path(), none, :check_all)
    :check(file, _) => convert(file?.path(), none, :check)
    :report(file, options) =>
      convert(file?.path(), none, :report(parse_block_size(options.block_size)))
  }
}

fn run_and_report(command: Command) -> ExitCode {
  // No message goes to a standard error that was found to be the input, which it would spoil.
  claim before io.report(_, _) { reads_standard_error returned false }

  // The only other way there is for the report of `salvage`, and the same goes for that.
  claim never uses Log except [io.report, Report.add]
  claim before Report.on_standard_error(_, _) { reads_standard_error returned false }

  can_use_stderr = not reads_standard_error(command)
  run(command, can_use_stderr) catch e {
    (exit_code, message): (ExitCode, Text?) = match e {
      Refusal(refusal) => (:refused, "{refusal.damage.message} (at byte {refusal.offset})")
      Unsound(_) => (:refused, none)
      Salvaged(_) => (:salvaged, none)
      NoSitting(_) => (:no_sitting, "the archive has no sitting on that day")
      Misuse(misuse) => (:trouble, misuse.message)
      io.Error { reason: :closed, .. } => (:closed_pipe, none)
      // A signal stopped the work, and the program will end by that signal.
      Interrupted(_) | io.Error { reason: :canceled, .. } => (:trouble, none)
      io.Error(error) => (:trouble, "{error}")
    }

    if can_use_stderr and message is some(text) {
      _ = io.report(exit_code.number, "hansard: {system.unquoted_line(text)}")
    }

    return exit_code
  }

  :success
}

fn main() -> u8 {
  hansard = cli.read<Hansard>("hansard") catch e { return cli.report(e) }
  if hansard.threads is some(threads) { cores.at_most(threads) }
  run_and_report(hansard.command).number
}
