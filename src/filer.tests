// These tests call the real Go code, in its sandbox, on an empty folder.

const block = 4096

fn open_filer(max_folder_bytes: Int = 1 << 20, max_file_bytes: Int = 512) -> Filer {
  Filer.open(grants.writable("reports"), max_file_bytes, max_folder_bytes)
}

test "a board that's tested again gets the next number, even in a later shift" {
  {
    var filer = open_filer()
    expect filer.file("KB-1", "scans", "report") == :ok("KB-1/1")
    expect filer.file("KB-2", "scans", "report") == :ok("KB-2/1")
    for number in 2..=11 {
      expect filer.file("KB-1", "scans", "report") == :ok("KB-1/{number}")
    }
  }

  var later = open_filer()
  expect later.file("KB-1", "scans", "report") == :ok("KB-1/12")
}

test "a serial number can't choose another folder" {
  var filer = open_filer()
  expect filer.file("../a/b", "", "") == :ok("%2E.%2Fa%2Fb/1")
  expect filer.file("..", "", "") == :ok("%2E./1")
  expect filer.file("%2E.", "", "") == :ok("%252E./1")
  expect filer.file(".incoming", "", "") == :ok("%2Eincoming/1")
  expect filer.file("", "", "") is :failed(_)
}

test "a board is filed under its serial number as it's written" {
  var filer = open_filer()
  serial = each("KB#1001", "(21)A7", "Ü-1", "键".repeat(29))
  expect filer.file(serial, "", "") == :ok("{serial}/1")
  expect filer.file(".a/5%#.b", "", "") == :ok("%2Ea%2F5%25#.b/1")
}

// Any character may be in a serial number, but these are the likeliest to be mishandled.
type Piece = char(Char) | slash | percent | dot | like_an_escape

test "a folder's name reads back as its serial, and encodes only what it must" (pieces: [Piece]) {
  var serial = ""
  for piece in pieces {
    match piece {
      :char(char) => serial.push_char(if char.is_unsafe_to_print() { '?' } else { char })
      :slash => serial.add("/")
      :percent => serial.add("%")
      :dot => serial.add(".")
      :like_an_escape => serial.add("%2F")
    }
  }

  encoded = serial.count("/") + serial.count("%") + (if serial.starts_with(".") { 1 } else { 0 })
  name_size = serial.size + 2 * encoded
  var filer = open_filer()
  answer = filer.file(serial, "", "")
  if 1 <= name_size <= 255 {
    expect answer is :ok(place)
      and place.cut('/') is (name, some("1"))
      and name.percent_decode() == serial
      and name.size == name_size
      and not name.starts_with(".")
  } else {
    expect answer is :failed(_)
  }
}

test "a folder's name may have 255 bytes, and no more" {
  (serial, name) = each(
    ("#".repeat(255), "#".repeat(255)),
    ("键".repeat(85), "键".repeat(85)),
    ("/".repeat(85), "%2F".repeat(85)),
  )

  var filer = open_filer()
  expect filer.file(serial, "", "") == :ok("{name}/1")
  expect filer.file("{serial}K", "", "") is :failed(e) and e.message.contains("name too long")
}

test "a file over the limit is refused" {
  var filer = open_filer()
  (fits, too_large) = ("x".repeat(512), "x".repeat(513))
  expect filer.file("KB-1", fits, too_large) is :failed(_)
  expect filer.file("KB-1", too_large, fits) is :failed(_)
  expect filer.file("KB-1", fits, fits) == :ok("KB-1/1")
}

// A board's first test takes four blocks: two folders and two files. Each later one takes three.
test "the folder fills to its limit and no further, counting earlier shifts" {
  {
    var filer = open_filer(7 * block)
    expect filer.file("KB-1", "scans", "report") == :ok("KB-1/1")
    expect filer.file("KB-2", "scans", "report") is :failed(e) and e.message.contains("is full")
    expect filer.file("KB-1", "scans", "report") == :ok("KB-1/2")
  }

  var later = open_filer(10 * block - 1)
  expect later.file("KB-1", "scans", "report") is :failed(e) and e.message.contains("is full")
}

test "a large file needs room for every block that it starts" {
  (size, blocks) = each((1, 1), (4096, 1), (4097, 2), (8192, 2), (8193, 3), (65_536, 16))
  (scans, report) = each(("x".repeat(size), ""), ("", "x".repeat(size)))
  needed = (2 + blocks) * block
  {
    var filer = open_filer(needed - 1, 65_536)
    expect filer.file("KB-1", scans, report) is :failed(e) and e.message.contains("is full")
  }

  // It fills the folder, both as this shift counts and as the next one does.
  for is_first in [true, false] {
    var filer = open_filer(needed + block - 1, 65_536)
    if is_first { expect filer.file("KB-1", scans, report) == :ok("KB-1/1") }
    expect filer.file("KB-1", "", "") is :failed(e) and e.message.contains("is full")
  }

  var roomier = open_filer(needed + block, 65_536)
  expect roomier.file("KB-1", "", "") == :ok("KB-1/2")
}

type FileSize = Int where 0 <= it <= 20_000
type FolderSize = Int where 0 <= it <= 150_000
type BoardNumber = Int where 0 <= it <= 2
data Filed { board: BoardNumber, scans_size: FileSize, report_size: FileSize }
type Boards = List<Filed> where it.size <= 4
type Shifts = List<(FolderSize, Boards)> where it.size <= 3

test "a board is filed if, and only if, all of it fits, over several shifts" (shifts: Shifts) {
  var used_blocks = 0, tests_of = [0; 3]
  for (limit, boards) in shifts {
    var filer = open_filer(limit, 20_000)
    for filed in boards {
      serial = "KB-{filed.board}"
      folders = if tests_of[filed.board] == 0 { 2 } else { 1 }
      blocks = folders + filed.scans_size.ceil_div(block) + filed.report_size.ceil_div(block)
      answer = filer.file(serial, "x".repeat(filed.scans_size), "x".repeat(filed.report_size))
      if (used_blocks + blocks) * block <= limit {
        used_blocks += blocks
        tests_of[filed.board] += 1
        expect answer == :ok("{serial}/{tests_of[filed.board]}")
      } else {
        expect answer is :failed(e) and e.message.contains("is full")
      }
    }
  }
}

test "two shifts can't file in one folder at once" {
  var first = open_filer()
  expect open_filer() fails glue.LibraryError { message: "another shift is filing there" }
  expect first.file("KB-1", "scans", "report") == :ok("KB-1/1")
}
