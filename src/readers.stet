// Reads and parses several archives at once, and hands them all to one task.
import cores
import io
import tasks
import server/mailbox
import ./archive { BadLine, RelayCopy }

// This bounds the open files, and the unparsed bytes that are in memory.
const max_readers = 16

// A parsed archive, and its index in the list of paths.
pub data Delivery { index: Size, copies: Frozen<List<RelayCopy>> }

pub type Failure = unreadable(io.Error) | bad_line(index: Size, bad: BadLine)

shared port Deliveries = mailbox.Mailbox<Delivery, ()>

fn read_archive(index: Size, path: Path) -> Failure? {
  // An archive is delivered whole, under its own index, unless a failure is returned for it.
  claim before mailbox.call<Delivery, ()>(_, delivery, _) { delivery.index == index }
  claim before archive.parse(parsed_bytes) {
    any io.Reader.read_all returned bytes { parsed_bytes == bytes }
  }

  claim before mailbox.call<Delivery, ()>(_, delivery, _) {
    any archive.parse(_) returned parsed_copies { delivery.copies.value == parsed_copies }
  }

  claim before io.reader(opened) { identical(opened, path) }
  claim (result is none) == (mailbox.call<Delivery, ()> returned _)

  contents = io.reader(path).read_all() catch e { return :unreadable(e) }
  parsed = cores.compute(() => Frozen.of(archive.parse(contents))) catch bad {
    return :bad_line(index, bad)
  }

  copies = parsed else panic("nothing cancels a reader")
  mailbox.call(Deliveries, Delivery { index, copies }) catch _ {
    panic("the mailbox is open until every reader has ended")
  }

  none
}

// Calls `receive`, in this task, with each archive as soon as it's parsed. Returns a failure for
// each of the others, in the order of `paths`. One failure doesn't stop the other readers, so that
// what's reported doesn't depend on which is faster.
pub fn read_all(paths: [Path], receive: fn(take Delivery)) -> List<Failure> {
  claim if result.is_empty() {
    every read_archive(_, _) returned outcome { outcome is none }
  }

  claim before read_archive(at, path) { 0 <= at < paths.size and identical(path, paths[at]) }

  with Deliveries = mailbox.new() {
    (_, outcomes) = tasks.all(
      () => mailbox.serve(Deliveries, receive),
      () => {
        outcomes = tasks.map_index(
          paths.size,
          max_tasks: max_readers,
          index => read_archive(index, paths[index]),
        )
        Deliveries.close()
        outcomes
      },
    )

    outcomes.filter_map(outcome => outcome)
  }
}
