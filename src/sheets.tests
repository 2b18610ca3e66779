import codec
import ./samples { sheet_by }
import ./sheet_csv { parse }

test "the checksum is the SHA-256 of the shape and of each cell's size and text" {
  // This comes from sha256sum.
  expected = "aafe498394db5dfe33c570039207525ad66b403ce1d2c9f78944064ad8594293"
  expect codec.hex(parse("007,,0").checksum()) == expected
}

test "sheets that look alike have different checksums" {
  texts = ["", "\n", "0", "00", "0,", ",0", "0,0", "0\n0", "0\n\n", "00,", "0 ,"]
  expect Set.of(texts.map(text => parse(text).checksum())).size == texts.size
}

test "a long sheet's checksum covers all of its cells" {
  sheet = sheet_by(300, 2, (row, column) => "{row}/{column}".pad_end(200))
  var whole: List<u8> = [0, 0, 1, 44, 0, 0, 0, 2]
  for index in 0..600 { whole += concat([[200, 1], sheet.cells.at(index)]) }
  expect sheet.checksum() == sha256.sha256(whole)
}
