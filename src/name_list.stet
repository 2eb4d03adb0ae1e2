// Many names in one block of memory, since a survey may have millions.

pub type NameList { bytes: List<u8>, starts: List<Int> }

pub fn NameList.new() -> NameList { NameList { bytes: [], starts: [0] } }

pub fn NameList.of(names: [List<u8>]) -> NameList {
  var list = NameList.new()
  for name in names { list.push(name) }
  list
}

pub fn NameList.join(lists: [NameList]) -> NameList {
  var all = NameList.new()
  all.bytes.reserve_exact(lists.sum(list => list.bytes.size))
  all.starts.reserve_exact(lists.sum(list => list.count()))
  for list in lists {
    for start in list.starts[1..] { all.starts.push(all.bytes.size + start) }
    all.bytes.extend(list.bytes)
  }

  all
}

pub fn NameList.count(self) -> Size { @starts.size - 1 }

pub inline fn NameList.at(self, index: Int) -> [u8] { @bytes[@starts[index]..@starts[index + 1]] }

pub inline fn NameList.prefetch(self, index: Int) { @starts.prefetch(index) }

pub fn NameList.has_byte(self, byte: u8) -> Bool { @bytes.has(byte) }

pub fn NameList.push(edit self, name: [u8]) {
  @bytes.extend(name)
  @starts.push(@bytes.size)
}
