// These tests call the real Go code, in its sandbox, on an empty folder.

const block = 4096

fn open_filer(max_folder_bytes: Int = 1 << 20) -> Filer {
  Filer.open(grants.writable("reports"), 512, max_folder_bytes)
}

test "a board that's tested again gets the next number, even in a later shift" {
  {
    var filer = open_filer()
    expect filer.file("KB-1", "scans", "report") == :ok("KB-1/1")
    expect filer.file("KB-2", "scans", "report") == :ok("KB-2/1")
    for number in 2..=11 {
      expect filer.file("KB-1", "scans", "report") == :ok("KB-1/{number}")
    }
  }

  var later = open_filer()
  expect later.file("KB-1", "scans", "report") == :ok("KB-1/12")
}

test "a serial number can't choose another folder" {
  var filer = open_filer()
  expect filer.file("../a/b", "", "") == :ok("%2E.%2Fa%2Fb/1")
  expect filer.file("..", "", "") == :ok("%2E./1")
  expect filer.file("%2E.", "", "") == :ok("%252E./1")
  expect filer.file(".incoming", "", "") == :ok("%2Eincoming/1")
  expect filer.file("", "", "") is :failed(_)
}

test "a file over the limit is refused" {
  var filer = open_filer()
  (fits, too_large) = ("x".repeat(512), "x".repeat(513))
  expect filer.file("KB-1", fits, too_large) is :failed(_)
  expect filer.file("KB-1", too_large, fits) is :failed(_)
  expect filer.file("KB-1", fits, fits) == :ok("KB-1/1")
}

// A board's first test takes four blocks: two folders and two files. Each later one takes three.
test "the folder fills to its limit and no further, counting earlier shifts" {
  {
    var filer = open_filer(7 * block)
    expect filer.file("KB-1", "scans", "report") == :ok("KB-1/1")
    expect filer.file("KB-2", "scans", "report") is :failed(e) and e.message.contains("is full")
    expect filer.file("KB-1", "scans", "report") == :ok("KB-1/2")
  }

  var later = open_filer(10 * block - 1)
  expect later.file("KB-1", "scans", "report") is :failed(e) and e.message.contains("is full")
}

test "two shifts can't file in one folder at once" {
  var first = open_filer()
  expect open_filer() fails glue.LibraryError { message: "another shift is filing there" }
  expect first.file("KB-1", "scans", "report") == :ok("KB-1/1")
}
