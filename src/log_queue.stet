// A log that never makes its caller wait. std's own Log stops every task while standard error is
// full, as it is after Ctrl-S, and that would keep services paused.
import exec
import net
import system { LogLevel, LogRecord }
import tasks
import unix { Stderr }

// Beyond this, the oldest lines are dropped, since the last ones say how the command ended.
const max_waiting_lines = 20_000

// How long a finished command waits for the reader of its log.
const last_wait = 5s

const has_news = tasks.Notify.new()

// Provide this as both Log and Unwritten, and call `write_during` inside.
pub shared type LogQueue { lines: Deque<LogLine> = Deque(), dropped: Int = 0, closed: Bool = false }

pub fn LogQueue.new() -> LogQueue { LogQueue {} }

pub LogQueue is Log {
  fn line(edit self, line: LogLine) {
    if @lines.size >= max_waiting_lines {
      _ = @lines.pop_front()
      @dropped += 1
    }

    @lines.push_back(line)
    has_news.wake_all()
  }

  fn record(edit self, record: LogRecord) { @line(record.text()) }
  fn is_enabled(self, _level: LogLevel) -> Bool { true }
}

// The writer's end of the queue.
pub port Unwritten {
  take_text() -> Text
  close()
  is_closed() readonly -> Bool
}

pub LogQueue is Unwritten {
  fn take_text(edit self) -> Text {
    var text = ""
    if @dropped > 0 {
      text.add("dropped {@dropped} lines, because the log wasn't being read\n")
    }

    @dropped = 0
    while @lines.pop_front() is some(line) { text.add("{line}\n") }
    text
  }

  fn close(edit self) {
    @closed = true
    has_news.wake_all()
  }

  fn is_closed(self) -> Bool { @closed }
}

// Runs `work`, while another task writes the queued lines to standard error.
pub fn write_during<R: Owned>(work: fn() -> R) -> R {
  :ok(stream) = Exec.standard_stream(:error) else {
    // Any other way of writing could block, so the lines have to wait for the end.
    result = work()
    _ = Stderr.write(Unwritten.take_text())
    return result
  }

  // Unlike `cancel_when`, this lets the work go on if the writer ends first.
  (result, _) = tasks.all(
    () => {
      result = work()
      Unwritten.close()
      result
    },
    () => tasks.cancel_when(
      () => write_until_closed(stream),
      () => {
        if has_news.wait_until(forever, () => Unwritten.is_closed()) { _ = tasks.sleep(last_wait) }
      },
    ),
  )

  result
}

fn write_until_closed(stream: net.ConnId) {
  loop {
    text = Unwritten.take_text()
    if not text.is_empty() {
      if Net.write(stream, text) is not :sent { return }
    } else if Unwritten.is_closed() or has_news.wait() is not :woke {
      return
    }
  }
}
