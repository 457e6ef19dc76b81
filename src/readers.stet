// Reads and parses several archives at once, and hands them all to one task.
import cores
import io
import tasks
import server/mailbox
import ./archive { BadLine, RelayCopy }

// This bounds the open files, and the unparsed bytes that are in memory. Pipes count toward it but
// never wait for it, since their writer may end none of them until all are read.
const max_readers = 16

// A parsed archive, and its index in the list of paths.
pub data Delivery { index: Size, copies: Frozen<List<RelayCopy>> }

pub type Cause = unreadable(io.Error) | bad_line(BadLine, is_unended: Bool)
pub data Failure { index: Size, cause: Cause }

// What a reader knows of an archive that it delivered. This doesn't go through the mailbox.
pub data Receipt {
  index: Size,
  lines: List<Int>,    // the line of each copy that it parsed
  unended_line: Int?,  // the last of them, if that may be cut off
}

// Each list is in the order of the paths.
pub data Outcomes { receipts: List<Receipt>, failures: List<Failure> }

type Outcome = delivered(Receipt) | failed(Failure)

fn Outcomes.new(outcomes: [Outcome]) -> Outcomes {
  claim if result.failures.is_empty() {
    every outcome in outcomes {
      outcome is :delivered(receipt) and result.receipts.has(receipt)
    }
  }

  var receipts = List<Receipt>(), failures = List<Failure>()
  for outcome in outcomes {
    match outcome {
      :delivered(receipt) => receipts.push(receipt)
      :failed(failure) => failures.push(failure)
    }
  }

  receipts.sort_by(receipt => receipt.index)
  failures.sort_by(failure => failure.index)
  Outcomes { receipts, failures }
}

// An archive that's open, and its index in the list of paths.
type Input { index: Size, file: io.File }

shared port Deliveries = mailbox.Mailbox<Delivery, ()>

// A terminal counts, since it also waits for its writer. An archive that can't be looked up is left
// for its reader to report.
fn is_pipe(path: Path) -> Bool {
  stat = io.stat(path) catch _ { return false }
  stat?.kind is some(:pipe | :char_device)
}

fn open(paths: [Path], index: Size) -> Input {
  claim before io.open(opened) { identical(opened, paths[index]) }
  claim if succeeds {
    result.index == index and result.file.name == paths[index].display()
  }

  Input {
    index,
    file: io.open(paths[index]) catch e { fail Failure { index, cause: :unreadable(e) } },
  }
}

fn read_archive(input: Input) -> Outcome {
  // An archive is delivered whole, under its own index, unless a failure is returned for it.
  claim before mailbox.call<Delivery, ()>(_, delivery, _) { delivery.index == input.index }
  claim before archive.parse(parsed_bytes) {
    any io.Reader.read_all returned bytes { parsed_bytes == bytes }
  }

  claim before mailbox.call<Delivery, ()>(_, delivery, _) {
    any archive.parse(_) returned parsed_copies { delivery.copies.value == parsed_copies }
  }

  claim before io.File.reader(file, _, _) { file.name == input.file.name }
  claim (result is :delivered(_)) == (mailbox.call<Delivery, ()> returned _)

  // The receipt lists every copy that was parsed.
  claim if result is :delivered(receipt) {
    receipt.index == input.index and any archive.parse(_) returned parsed_copies {
      receipt.lines == parsed_copies.map(each => each.line)
    }
  }

  index = input.index
  contents = input.file.reader().read_all() catch e {
    return :failed(Failure { index, cause: :unreadable(e) })
  }

  unended_line = archive.unended_line(contents)
  parsed = cores.compute(() => Frozen.of(archive.parse(contents))) catch bad {
    return :failed(Failure { index, cause: :bad_line(bad, unended_line == bad.line) })
  }

  copies = parsed else panic("nothing cancels a reader")
  lines = copies.value.map(each => each.line)
  mailbox.call(Deliveries, Delivery { index, copies }) catch _ {
    panic("the mailbox is open until every reader has ended")
  }

  :delivered(Receipt { index, lines, unended_line })
}

fn read_file(paths: [Path], index: Size) -> Outcome {
  read_archive(open(paths, index)) catch failure { Outcome.failed(failure) }
}

// Reads all the pipes at once, and the other archives alongside them.
fn read_each(paths: [Path]) -> List<Outcome> {
  claim open never failed or result.any(outcome => outcome is :failed(_))
  claim every read_archive(_) returned outcome { result.has(outcome) }

  // A lookup can fail for want of a descriptor too, so they all come before any pipe is opened.
  are_pipes = paths.map(path => is_pipe(path))
  var pipes = List<Input>(), files = List<Size>(), unopened = List<Outcome>()
  for index in 0..paths.size {
    invariant open never failed or unopened.any(outcome => outcome is :failed(_))

    if are_pipes[index] {
      pipes.push(open(paths, index) catch failure {
        unopened.push(:failed(failure))
        continue
      })
    } else {
      files.push(index)
    }
  }

  // A writer that waits for the pipe which didn't open would never end the others.
  if not unopened.is_empty() { pipes.clear() }

  file_readers = max(max_readers - pipes.size, 1)
  (piped, stored) = tasks.all(
    () => tasks.map(pipes, pipe => read_archive(pipe)),
    () => tasks.map(files, max_tasks: file_readers, index => read_file(paths, index)),
  )
  unopened + piped + stored
}

// Calls `receive`, in this task, with each archive as soon as it's parsed. One failure doesn't stop
// the other readers, so that what's reported doesn't depend on which is faster.
pub fn read_all(paths: [Path], receive: fn(take Delivery)) -> Outcomes {
  // Unless there's a failure, every archive that was read has its receipt returned.
  claim if result.failures.is_empty() {
    open never failed and every read_archive(_) returned outcome {
      outcome is :delivered(receipt) and result.receipts.has(receipt)
    }
  }

  claim before read_archive(input) {
    input.index < paths.size and input.file.name == paths[input.index].display()
  }

  with Deliveries = mailbox.new() {
    (_, outcomes) = tasks.all(
      () => mailbox.serve(Deliveries, receive),
      () => {
        outcomes = read_each(paths)
        Deliveries.close()
        outcomes
      },
    )

    Outcomes.new(outcomes)
  }
}
