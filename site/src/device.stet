// The parts of the browser that a test can't otherwise make fail.

pub port KeptFiles {
  read(key: Str) within forever -> found(List<u8>) | missing | unreadable
}

pub data ThisDevice {}

pub ThisDevice is KeptFiles {
  fn read(self, key: Str) -> KeptFiles.read {
    match await Storage.get_file(key) {
      :found(file) => {
        contents = await Files.read_bytes(file) else return :unreadable
        :found(contents)
      }
      :missing => :missing
      :failed(_) => :unreadable
    }
  }
}
