// Reads the snapshot file again and again, and makes new forecasts when it changes.
import cores
import io
import tasks
import ./outlook { Outlook }
import ./snapshot { Snapshot }

const reread_interval = 2s

pub type News = outlook(Frozen<Outlook>) | problem(Text)

// `seen` is what the file held when it was last read.
pub type Source { path: Path, seen: List<u8>? = none }

pub fn Source.new(take path: Path) -> Source { Source { path } }

// Returns none if the file hasn't changed, or if this task is canceled.
pub fn Source.poll(edit self) -> News? {
  bytes = io.read(@path) catch e {
    @seen = none
    return :problem("{e}")
  }

  if @seen == bytes { return none }
  @seen = bytes

  // A large queue takes a second or more, and keys should work meanwhile.
  cores.compute(() => news_from(bytes))
}

fn news_from(bytes: [u8]) -> News {
  snapshot = Snapshot.parse(bytes) catch e { return :problem("bad snapshot: {e.message}") }
  :outlook(Frozen.of(Outlook.of(snapshot)))
}

// Runs until it's canceled.
pub fn Source.watch(edit self, on_news: fn(take News)) {
  while tasks.sleep(reread_interval) is :woke {
    if @poll() is some(news) { on_news(news) }
  }
}
