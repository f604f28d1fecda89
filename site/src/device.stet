// The parts of the browser that a test can't otherwise make fail, or slow down.

pub port KeptFiles {
  read(key: Str) within forever -> found(List<u8>) | missing | unreadable
}

// Times the page's own work, which takes no time by a test's clock.
pub port Stopwatch {
  microseconds() -> Int
}

pub data ThisDevice {}

pub ThisDevice is KeptFiles {
  fn read(self, key: Str) -> KeptFiles.read {
    match await Storage.get_file(key) {
      :found(file) => {
        contents = await Files.read_bytes(file) else return :unreadable
        :found(contents)
      }
      :missing => :missing
      :failed(_) => :unreadable
    }
  }
}

pub ThisDevice is Stopwatch {
  fn microseconds(self) -> Int { Clock.monotonic_micros() }
}
