import ./device { KeptFiles }

// A browser that has nothing kept at the first visit, and fails to read what it has after that.
pub shared type FailingFiles { pub reads: Int = 0 }

pub FailingFiles is KeptFiles {
  fn read(edit self, _key: Str) -> KeptFiles.read {
    @reads += 1
    if @reads == 1 { :missing } else { :unreadable }
  }
}
